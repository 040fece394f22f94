{"ledger":{"figures":{"cost":[{"serial":0,"original":{"amount":"$12m","as_of":"2026-11-03T09:00:00.000Z","source":"Council","logged":{"by":"ed","at":"2026-11-03T11:05:00.000Z"}},"corrections":[]},{"serial":2,"original":{"amount":"£12m","as_of":"2026-11-03T09:30:00.000Z","source":"Mayor","logged":{"by":"ed","at":"2027-01-09T12:35:48.613105Z"}},"corrections":[]}],"full":[{"serial":1,"original":{"amount":"95%","as_of":"2026-11-03T09:00:00.000Z","source":"Water board","logged":{"by":"ed","at":"2026-11-03T11:06:00.000Z"}},"corrections":[]}]},"report_count":3},"rules":{"about":10.00,"nearly":10.00,"just":5.00,"rounded":5.00},"articles":{"bill":{"status":"fixed","timing":{"stated":"2026-11-03T10:00:00.000Z"}},"latest":{"status":"live","timing":{"logged":2}}},"passages":[{"article":"bill","usage":{"wording":"$12m","formula":"cost","timing":{"stated":"2026-11-03T10:00:00.000Z"},"versions":[{"report":0,"corrections":0}],"rules":{"about":10.00,"nearly":10.00,"just":5.00,"rounded":5.00},"filed":{"by":"ed","at":"2026-11-03T11:07:00.000Z"}},"place":"fixed","line":1,"excerpt":"Repairs will cost [$12m].","flags":[],"resolutions":[]},{"article":"latest","usage":{"wording":"95%","formula":"full","timing":{"logged":2},"versions":[{"report":0,"corrections":0}],"rules":{"about":10.00,"nearly":10.00,"just":5.00,"rounded":5.00},"filed":{"by":"ed","at":"2026-11-03T11:08:00.000Z"}},"place":"live","line":1,"excerpt":"The reservoir is [95%] full.","flags":[],"resolutions":[]}]}