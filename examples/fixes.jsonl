{"text":"More","to":"https://intranet.example/news","label":"All news"}
{"text":"Download","to":"https://intranet.example/hr/claim.pdf","label":"Details","page":"https://intranet.example/hr/"}
{"text":"Skip","to":"#main","label":"Skip to content"}
