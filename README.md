# Sandlot Managers' League

An HTTP service for an invented baseball league, which is played out batter by batter each night.
