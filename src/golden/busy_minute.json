{"ledger":{"figures":{"roads":[{"serial":0,"original":{"amount":"12","as_of":"2026-11-03T08:30:00.000Z","source":"County","logged":{"by":"ed","at":"2026-11-03T08:30:00.000Z"}},"corrections":[]},{"serial":1,"original":{"amount":"14","as_of":"2026-11-03T10:45:10.000Z","source":"Highways","logged":{"by":"ed","at":"2026-11-03T10:45:10.000Z"}},"corrections":[]},{"serial":2,"original":{"amount":"15","as_of":"2026-11-03T10:45:42.000Z","source":"Police","logged":{"by":"ed","at":"2026-11-03T10:45:42.000Z"}},"corrections":[]},{"serial":3,"original":{"amount":"18","as_of":"2026-11-03T10:46:00.000Z","source":"County","logged":{"by":"ed","at":"2026-11-03T10:46:00.000Z"}},"corrections":[]}],"homes":[{"serial":4,"original":{"amount":"40","as_of":"2026-11-03T11:20:59.000Z","source":"Council","logged":{"by":"ed","at":"2026-11-03T11:20:59.000Z"}},"corrections":[]}]},"report_count":5},"rules":{"about":10,"nearly":10,"just":5,"rounded":5},"articles":{},"passages":[]}