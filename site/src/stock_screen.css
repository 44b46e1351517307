.best strong { display: block }
