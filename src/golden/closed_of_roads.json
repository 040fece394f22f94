{"ledger":{"figures":{"closed":[{"serial":0,"original":{"amount":"75","as_of":"2026-11-03T09:00:00.000Z","source":"County","logged":{"by":"sam","at":"2026-11-03T09:05:00.000Z"}},"corrections":[]}],"roads":[{"serial":1,"original":{"amount":"200","as_of":"2026-11-03T09:00:00.000Z","source":"County","logged":{"by":"sam","at":"2026-11-03T09:05:00.000Z"}},"corrections":[]}]},"report_count":2},"rules":{"about":10,"nearly":10,"just":5,"rounded":5},"articles":{},"passages":[]}