/* The look keeps a list's small print on one line, which would cut a reason short. */
.list li small { white-space: normal }
