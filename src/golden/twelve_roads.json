{"ledger":{"figures":{"roads":[{"serial":0,"original":{"amount":"12","as_of":"2026-11-03T08:30:00.000Z","source":"County","logged":{"by":"ed","at":"2026-11-03T08:35:00.000Z"}},"corrections":[]}]},"report_count":1},"rules":{"about":10.00,"nearly":10.00,"just":5.00,"rounded":5.00},"articles":{},"passages":[]}