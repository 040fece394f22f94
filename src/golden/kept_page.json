{"ledger":{"figures":{"deaths":[{"serial":0,"original":{"amount":"0","as_of":"2026-11-03T09:00:00.000Z","source":"Police","logged":{"by":"ed","at":"2026-11-03T11:05:00.000Z"}},"corrections":[]},{"serial":1,"original":{"amount":"1","as_of":"2026-11-03T11:00:00.000Z","source":"Police","logged":{"by":"ed","at":"2026-11-03T11:07:00.000Z"}},"corrections":[]}]},"report_count":2},"rules":{"about":10.00,"nearly":10.00,"just":5.00,"rounded":5.00},"articles":{"latest":{"status":"live","timing":{"logged":1}}},"passages":[{"article":"latest","usage":{"wording":"No","formula":"deaths","timing":{"logged":1},"versions":[{"report":0,"corrections":0}],"rules":{"about":10.00,"nearly":10.00,"just":5.00,"rounded":5.00},"filed":{"by":"ed","at":"2026-11-03T11:06:00.000Z"}},"place":"live","line":1,"excerpt":"[No] deaths have been reported.","flags":[],"resolutions":[{"flag":{"need":"update","since":"2026-11-03T11:07:00.000Z"},"stamp":{"by":"ed","at":"2026-11-03T11:08:00.000Z"},"note":"Unconfirmed","accepted":{"value":{"numerator":"1","denominator":"1"}}}]}]}