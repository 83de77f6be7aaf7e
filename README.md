# Regatta Protest Scorer

An HTTP service that scores sailing series from race finishes and jury rulings.
