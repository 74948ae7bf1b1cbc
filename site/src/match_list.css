.round + .round { margin-top: 1.25rem }
