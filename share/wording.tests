fn parsed(first: Str, last: Str) -> Span {
  Span { first: Date.parse(first) else never, last: Date.parse(last) else never }
}

expect span(parsed("2027-03-05", "2027-03-05")) == "5 Mar 2027"
expect span(parsed("2027-03-05", "2027-12-31")) == "5 Mar to 31 Dec 2027"
expect span(parsed("2027-12-05", "2028-01-02")) == "5 Dec 2027 to 2 Jan 2028"
expect dollars(12_345.60) == "$12,345.60"
expect grazing_days(12_000.50) == "12,000.5 grazing days"
