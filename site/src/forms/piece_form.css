.loss { max-width: 19rem }
