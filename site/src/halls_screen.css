.add-hall { max-width: 32rem; align-items: start }
