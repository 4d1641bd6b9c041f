# The Move That Lost

An HTTP service, on Postgres, that pools solitaire players' explored positions and works backward from wins and dead ends to show where a game slipped away.
