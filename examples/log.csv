time,kind,pump,value,error
2026-12-01T06:00:00Z,dip,,1320,
2026-12-01T06:00:00Z,meter,yard,96210,
2026-12-01T06:00:00Z,meter,gate,418377,
2026-12-02T06:00:00Z,dip,,1239,
2026-12-02T06:00:00Z,meter,yard,96586,
2026-12-02T06:00:00Z,meter,gate,418761,
2026-12-03T06:00:00Z,dip,,1174,
2026-12-03T06:00:00Z,meter,yard,96975,
2026-12-03T06:00:00Z,meter,gate,418984,
2026-12-04T06:00:00Z,dip,,1094,
2026-12-04T06:00:00Z,meter,yard,97427,
2026-12-04T06:00:00Z,meter,gate,419324,
2026-12-05T06:00:00Z,dip,,995,
2026-12-05T06:00:00Z,meter,yard,97981,
2026-12-05T06:00:00Z,meter,gate,419719,
2026-12-06T06:00:00Z,dip,,912,
2026-12-06T06:00:00Z,meter,yard,98464,
2026-12-06T06:00:00Z,meter,gate,420056,
2026-12-07T06:00:00Z,dip,,831,
2026-12-07T06:00:00Z,meter,yard,99013,
2026-12-07T06:00:00Z,meter,gate,420300,
2026-12-08T06:00:00Z,dip,,761,
2026-12-08T06:00:00Z,meter,yard,99430,
2026-12-08T06:00:00Z,meter,gate,420554,
2026-12-09T06:00:00Z,dip,,678,
2026-12-09T06:00:00Z,meter,yard,99786,
2026-12-09T06:00:00Z,meter,gate,420966,
2026-12-09T11:30:00Z,delivery,,8000,
2026-12-10T06:00:00Z,dip,,1412,
2026-12-10T06:00:00Z,meter,yard,202,
2026-12-10T06:00:00Z,meter,gate,421370,
2026-12-11T06:00:00Z,dip,,1338,
2026-12-11T06:00:00Z,meter,yard,594,
2026-12-11T06:00:00Z,meter,gate,421649,
2026-12-12T06:00:00Z,dip,,1237,
2026-12-12T06:00:00Z,meter,yard,1166,
2026-12-12T06:00:00Z,meter,gate,422036,
2026-12-13T06:00:00Z,dip,,1133,
2026-12-13T06:00:00Z,meter,yard,1733,
2026-12-13T06:00:00Z,meter,gate,422461,
2026-12-14T06:00:00Z,dip,,1038,
2026-12-14T06:00:00Z,meter,yard,2299,
2026-12-14T06:00:00Z,meter,gate,422816,
2026-12-15T06:00:00Z,dip,,959,
2026-12-15T06:00:00Z,meter,yard,2748,
2026-12-15T06:00:00Z,meter,gate,423145,
