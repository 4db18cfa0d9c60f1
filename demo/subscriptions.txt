plan basic 9.00
plan pro 30.00

2026-11-01 ann subscribe basic card_ann
2026-11-11 ann upgrade pro
2026-12-20 ann pause

2026-12-10 bob subscribe basic empty_bob   # declined for now
2027-01-01 bob cancel

2026-11-16 cy subscribe pro closed_cy      # declined for good
2026-12-16 cy cancel

2026-12-01 dee subscribe basic lossy_dee   # paid, but the reply is lost
2027-01-01 dee cancel
