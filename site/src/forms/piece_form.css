.making { max-width: 19rem }
