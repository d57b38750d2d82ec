# ballotorder

A Stet package that orders the candidates on a ballot by a randomly drawn alphabet.
