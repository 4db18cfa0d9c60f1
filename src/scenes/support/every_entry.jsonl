{"sending":{"bill":{"period":{"subscriber":"ann","month":"2026-10"},"invoice":{"lines":[{"plan":{"name":"pro","monthly_cents":3000},"first_day":1,"last_day":31,"cents":3000}],"cents":3000},"card":"card_ann","share":0},"sent_at":"2027-01-07T10:46:15.038671Z"}}
{"paid":{"stet_version":2,"period":{"subscriber":"ann","month":"2026-10"},"invoice":{"lines":[{"plan":{"name":"pro","monthly_cents":3000},"first_day":1,"last_day":31,"cents":3000}],"cents":3000},"share":0,"adjustment":0,"settlement":{"by_card":{"charge_id":"ch_1","card":"card_ann","date":"2027-01-07","cents":3000}}}}
{"sending":{"bill":{"period":{"subscriber":"bob","month":"2026-11"},"invoice":{"lines":[{"plan":{"name":"basic","monthly_cents":900},"first_day":1,"last_day":30,"cents":900}],"cents":900},"card":"closed_bob","share":0},"sent_at":"2027-01-07T10:46:15.043745Z"}}
{"card_closed":"closed_bob"}
{"declined":{"period":{"subscriber":"bob","month":"2026-11"},"card":"closed_bob","date":"2027-01-07","reason":"card_closed","named_card":"closed_bob"}}
{"sending":{"bill":{"period":{"subscriber":"cy","month":"2026-12"},"invoice":{"lines":[{"plan":{"name":"basic","monthly_cents":900},"first_day":1,"last_day":31,"cents":900}],"cents":900},"card":"card_cy","share":0},"sent_at":"2027-01-07T10:46:15.050592Z"}}
{"withdrawn":{"subscriber":"cy","month":"2026-12"}}
{"lookup_failed":{"subscriber":"dee","month":"2026-12"}}
{"listed":[{"bill":{"period":{"subscriber":"dee","month":"2026-12"},"invoice":{"lines":[{"plan":{"name":"basic","monthly_cents":900},"first_day":1,"last_day":31,"cents":900}],"cents":900},"card":"card_dee","share":0},"debt":0,"credit":0}]}
{"named":[{"name":"zoe","subscriber":"ann"}]}
{"dropped":{"subscriber":"cy","month":"2026-12"}}
{"paid":{"stet_version":2,"period":{"subscriber":"ann","month":"2026-11"},"invoice":{"lines":[{"plan":{"name":"basic","monthly_cents":900},"first_day":1,"last_day":30,"cents":900}],"cents":900},"share":-900,"adjustment":0,"settlement":{"from_credit":"2027-01-07"}}}
{"sending":{"bill":{"period":{"subscriber":"dee","month":"2026-12"},"invoice":{"lines":[{"plan":{"name":"basic","monthly_cents":900},"first_day":1,"last_day":31,"cents":900}],"cents":900},"card":"card_dee","share":0},"sent_at":"2027-01-07T10:46:15.071033Z"}}
{"sending":{"bill":{"period":{"subscriber":"dee","month":"2026-12"},"invoice":{"lines":[{"plan":{"name":"basic","monthly_cents":900},"first_day":1,"last_day":31,"cents":900}],"cents":900},"card":"card_dee","share":0},"sent_at":"2027-01-07T10:46:16.074721Z"}}
{"sending":{"bill":{"period":{"subscriber":"dee","month":"2026-12"},"invoice":{"lines":[{"plan":{"name":"basic","monthly_cents":900},"first_day":1,"last_day":31,"cents":900}],"cents":900},"card":"card_dee","share":0},"sent_at":"2027-01-07T10:46:18.082698Z"}}
{"paid":{"stet_version":2,"period":{"subscriber":"bob","month":"2026-11"},"invoice":{"lines":[{"plan":{"name":"basic","monthly_cents":900},"first_day":1,"last_day":30,"cents":900}],"cents":900},"share":0,"adjustment":-500,"settlement":{"by_card":{"charge_id":"ch_3","card":"by_phone","date":"2027-01-07","cents":400}}}}
{"listed":[{"bill":{"period":{"subscriber":"bob","month":"2026-12"},"invoice":{"lines":[],"cents":0},"card":"closed_bob","share":500},"debt":500,"credit":0}]}
