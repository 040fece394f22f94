{"ledger":{"figures":{"roads":[{"serial":0,"original":{"amount":"12","as_of":"2026-11-03T08:30:00.000Z","source":"County","logged":{"by":"ed","at":"2026-11-03T08:35:00.000Z"}},"corrections":[]},{"serial":1,"original":{"amount":"15","as_of":"2026-11-03T12:30:00.000Z","source":"Police","logged":{"by":"ed","at":"2026-11-03T12:35:00.000Z"}},"corrections":[]}]},"report_count":2},"rules":{"about":10.00,"nearly":10.00,"just":5.00,"rounded":5.00},"articles":{"latest":{"status":"live","timing":{"logged":1}}},"passages":[{"article":"latest","usage":{"wording":"12","formula":"roads","timing":{"logged":1},"versions":[{"report":0,"corrections":0}],"rules":{"about":10.00,"nearly":10.00,"just":5.00,"rounded":5.00},"filed":{"by":"ed","at":"2026-11-03T12:35:00.000Z"}},"place":"live","line":1,"excerpt":"Floods. At dawn [12] roads were shut. More soon.","setting":{"position":0,"sentence":"zgOo0Jz7sJIu5cMqZfBncg 8","before":"At dawn ","after":" roads were shut.","previous":"FvOovvpr1bOATXLka75xXQ","next":"xaBBsuT5O9KrK-l7PokCOA"},"flags":[],"resolutions":[{"flag":{"need":"update","since":"2026-11-03T12:35:00.000Z"},"stamp":{"by":"ed","at":"2026-11-03T12:35:00.000Z"},"note":"History","accepted":{"value":{"numerator":"15","denominator":"1"}},"keeps_wording":true}]}]}