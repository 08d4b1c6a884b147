.wall { max-width: 90rem }
