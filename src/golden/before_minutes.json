{"ledger":{"figures":{"roads":[{"serial":0,"original":{"amount":"12","as_of":"2026-11-03T08:30:00.000Z","source":"County","logged":{"by":"ed","at":"2027-01-09T13:12:50.004144Z"}},"corrections":[]},{"serial":1,"original":{"amount":"15","as_of":"2026-11-03T10:45:42.000Z","source":"Police","logged":{"by":"ed","at":"2027-01-09T13:12:50.005979Z"}},"corrections":[]}]},"report_count":2},"rules":{"about":10.00,"nearly":10.00,"just":5.00,"rounded":5.00},"articles":{"morning":{"status":"fixed","timing":{"stated":"2026-11-03T10:45:00.000Z"}},"early":{"status":"fixed","timing":{"stated":"2026-11-03T10:45:00.000Z"}},"quote":{"status":"fixed","timing":{"stated":"2026-11-03T10:45:00.000Z"}},"blog":{"status":"live","timing":{"logged":2},"posts":{"a":2},"stretches":{"2026-11-03 10:45":"2026-11-03T10:45:00.000Z"}}},"passages":[{"article":"morning","usage":{"wording":"12","formula":"roads","timing":{"stated":"2026-11-03T10:45:00.000Z"},"versions":[{"report":0,"corrections":0}],"rules":{"about":10.00,"nearly":10.00,"just":5.00,"rounded":5.00},"filed":{"by":"ed","at":"2027-01-09T13:12:50.007754Z"}},"place":"fixed","line":1,"excerpt":"[12]","flags":[],"resolutions":[]},{"article":"early","usage":{"wording":"15","formula":"roads","timing":{"stated":"2026-11-03T10:45:00.000Z"},"versions":[{"report":0,"corrections":0}],"rules":{"about":10.00,"nearly":10.00,"just":5.00,"rounded":5.00},"filed":{"by":"ed","at":"2027-01-09T13:12:50.009547Z"}},"place":"fixed","line":1,"excerpt":"[15]","flags":[{"need":"correction","since":"2027-01-09T13:12:50.009547Z"}],"resolutions":[]},{"article":"quote","usage":{"wording":"11","formula":"roads","timing":{"stated":"2026-11-03T10:45:00.000Z"},"versions":[{"report":0,"corrections":0}],"rules":{"about":10.00,"nearly":10.00,"just":5.00,"rounded":5.00},"filed":{"by":"ed","at":"2027-01-09T13:12:50.011226Z"}},"place":"fixed","line":1,"excerpt":"[11]","flags":[],"resolutions":[{"flag":{"need":"correction","since":"2027-01-09T13:12:50.011226Z"},"stamp":{"by":"ed","at":"2027-01-09T13:12:50.012666Z"},"note":"a quote","accepted":{"value":{"numerator":"12","denominator":"1"}},"keeps_wording":true}]},{"article":"blog","usage":{"wording":"12","formula":"roads","timing":{"stated":"2026-11-03T10:45:00.000Z"},"versions":[{"report":0,"corrections":0}],"rules":{"about":10.00,"nearly":10.00,"just":5.00,"rounded":5.00},"filed":{"by":"ed","at":"2027-01-09T13:12:50.014347Z"},"post":"a","stretch":"2026-11-03 10:45"},"place":"fixed","line":1,"excerpt":"[12] 15","flags":[],"resolutions":[]},{"article":"blog","usage":{"wording":"15","formula":"roads","timing":{"stated":"2026-11-03T10:45:00.000Z"},"versions":[{"report":0,"corrections":0}],"rules":{"about":10.00,"nearly":10.00,"just":5.00,"rounded":5.00},"filed":{"by":"ed","at":"2027-01-09T13:12:50.014347Z"},"post":"a","stretch":"2026-11-03 10:45"},"place":"fixed","line":1,"excerpt":"12 [15]","flags":[{"need":"correction","since":"2027-01-09T13:12:50.014347Z"}],"resolutions":[]}]}