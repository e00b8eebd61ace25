fn days_in_2027(first: Str, last: Str) -> Span {
  Span { first: Date.parse("2027-{first}") else never, last: Date.parse("2027-{last}") else never }
}

expect placement(days_in_2027("03-11", "03-30"), days_in_2027("03-16", "03-25")) == (25.0, 50.0)
expect placement(days_in_2027("03-11", "03-30"), days_in_2027("03-01", "03-11")) == (0.0, 5.0)
expect month_marks(days_in_2027("03-11", "06-02")).map(mark => mark.month) == [4, 5]
