expect clock(GameTime { period: 1, tenths_left: 7200 }) == "12:00"
expect clock(GameTime { period: 1, tenths_left: 35 }) == "0:03.5"
expect time_text(1_797_890) == "2996:29"
