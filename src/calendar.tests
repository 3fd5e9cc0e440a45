expect parse_second("1970-01-01T00:01:00Z") == 60
expect parse_second("1970-01-01T01:01:00.000+01:00") == 60
expect parse_second("1970-01-01T00:01:00.5Z") is none
expect parse_second("2026-02-29T00:00:00Z") is none
expect parse_second("2026-02-28T00:00:00") is none
expect format_second(60) == "1970-01-01T00:01:00Z"
