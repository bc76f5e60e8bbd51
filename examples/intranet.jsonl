{"url":"https://intranet.example/hr/","links":[{"text":"Details","href":"parental","headings":["Leave","How to apply for parental leave"]},{"text":"details »","href":"#sick","headings":["Leave","Sick leave"]},{"text":"Download","href":"claim.pdf","headings":["Forms"]},{"text":"Download","href":"claim.docx","headings":["Forms"]},{"text":"More","href":"/news","headings":["News"]},{"text":"More","href":"/jobs","headings":["Jobs"]}]}
{"url":"https://intranet.example/it/","links":[{"text":"Log in","href":"../login","headings":[]},{"text":"Login","href":"HTTPS://intranet.example:443/login","headings":[]},{"text":"More","href":"/news","headings":["News"]},{"text":"More","href":"/jobs","headings":["Jobs"]}]}
