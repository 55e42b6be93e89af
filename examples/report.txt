Period            2026-12-01T06:00:00Z to 2026-12-15T06:00:00Z
Opening stock     10961.2 to 11033.2 L
Delivered         7984.0 to 8016.0 L
Dispensed         11279.3 to 11332.7 L
Closing stock     7407.0 to 7481.0 L
Unexplained loss  131.6 to 362.8 L

LOSS  2026-12-01T06:00:00Z to 2026-12-06T06:00:00Z  3.9 to 173.4 L went missing
LOSS  2026-12-06T06:00:00Z to 2026-12-13T06:00:00Z  17.0 to 227.3 L went missing
note  2026-12-09T06:00:00Z to 2026-12-10T06:00:00Z  yard: the meter rolled over
