{"ledger":{"figures":{"closed":[{"serial":0,"original":{"amount":"75","as_of":"2027-01-08T09:00:00.000Z","source":"Highways","logged":{"by":"ed","at":"2027-01-09T10:52:34.220220Z"}},"corrections":[{"amount":"73","as_of":"2027-01-08T09:00:00.000Z","source":"Highways","logged":{"by":"ed","at":"2027-01-09T10:52:34.234726Z"}}]},{"serial":2,"original":{"amount":"90","as_of":"2027-01-08T13:00:00.000Z","source":"Police","logged":{"by":"ed","at":"2027-01-09T10:52:34.232825Z"}},"corrections":[]}],"roads":[{"serial":1,"original":{"amount":"200","as_of":"2027-01-08T09:00:00.000Z","source":"Highways","logged":{"by":"ed","at":"2027-01-09T10:52:34.222112Z"}},"corrections":[]}]},"report_count":3},"rules":{"about":10.00,"nearly":10.00,"just":5.00,"rounded":5.00,"beyond":50.00},"articles":{"morning":{"status":"fixed","timing":{"stated":"2027-01-08T10:00:00.000Z"}},"latest":{"status":"live","timing":{"logged":2}},"evening":{"status":"draft","timing":"latest"}},"passages":[{"article":"morning","usage":{"wording":"75","formula":"closed","timing":{"stated":"2027-01-08T10:00:00.000Z"},"versions":[{"report":0,"corrections":0}],"rules":{"about":10.00,"nearly":10.00,"just":5.00,"rounded":5.00},"filed":{"by":"ed","at":"2027-01-09T10:52:34.224179Z"}},"place":"fixed","line":1,"excerpt":"[75] are shut.","flags":[{"need":"correction","since":"2027-01-09T10:52:34.234726Z"}],"resolutions":[]},{"article":"latest","usage":{"wording":"Nearly 40%","formula":"closed / roads","timing":{"logged":2},"versions":[{"report":0,"corrections":0},{"report":0,"corrections":0}],"rules":{"about":10.00,"nearly":10.00,"just":5.00,"rounded":5.00},"filed":{"by":"ed","at":"2027-01-09T10:52:34.227667Z"}},"place":"live","line":1,"excerpt":"[Nearly 40%] are shut.","flags":[],"resolutions":[{"flag":{"need":"update","since":"2027-01-09T10:52:34.232825Z"},"stamp":{"by":"ed","at":"2027-01-09T10:52:34.237972Z"},"note":"Left until the next count","accepted":{"value":{"numerator":"90","denominator":"200"}}}]},{"article":"evening","usage":{"wording":"No","formula":"closed - closed@1","timing":"latest","versions":[{"report":0,"corrections":0},{"report":0,"corrections":0}],"rules":{"about":10.00,"nearly":10.00,"just":5.00,"rounded":5.00},"filed":{"by":"ed","at":"2027-01-09T10:52:34.231045Z"}},"place":"draft","line":1,"excerpt":"[No] more are shut.","flags":[{"need":"redraft","since":"2027-01-09T10:52:34.232825Z"}],"resolutions":[]}]}