.days { padding: 0.6rem 0.4rem }
