{"ledger":{"figures":{"roads":[{"serial":0,"original":{"amount":"12","as_of":"2026-11-03T08:30:00.000Z","source":"County\nhighways","logged":{"by":"ed","at":"2026-11-03T08:30:00.000Z"}},"corrections":[]}]},"report_count":1},"rules":{"about":10.00,"nearly":10.00,"just":5.00,"rounded":5.00},"articles":{"recap":{"status":"fixed","timing":{"minute":"2026-11-03T10:00:00.000Z"},"stretches":{"2026-11-03 09:00":"2026-11-03T09:00:00.000Z"}}},"passages":[{"article":"recap","usage":{"wording":"12","formula":"roads","timing":{"minute":"2026-11-03T10:00:00.000Z"},"versions":[{"report":0,"corrections":0}],"rules":{"about":10.00,"nearly":10.00,"just":5.00,"rounded":5.00},"filed":{"by":"ed","at":"2026-11-03T10:05:00.000Z"}},"place":"fixed","line":1,"excerpt":"Some [12] roads are shut.","flags":[],"resolutions":[]},{"article":"recap","usage":{"wording":"a dozen","formula":"roads","timing":{"minute":"2026-11-03T09:00:00.000Z"},"versions":[{"report":0,"corrections":0}],"rules":{"about":10.00,"nearly":10.00,"just":5.00,"rounded":5.00},"filed":{"by":"ed","at":"2026-11-03T10:05:00.000Z"},"stretch":"2026-11-03 09:00"},"place":"fixed","line":2,"excerpt":"At 9am [a dozen] were shut.","flags":[],"resolutions":[]}]}