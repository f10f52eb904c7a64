# Standing Teak Corridor Bids

An HTTP service that takes growers' sealed prices for leaving their teak uncut, and buys the
cheapest unbroken corridor of trees between two forests.
