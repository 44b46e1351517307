.list .sale small { white-space: normal }
