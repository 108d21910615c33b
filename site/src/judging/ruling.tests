fn finding_at(count: Int) -> Str { finding(Promise.given(Estimate { count, out_of: 5000 })) }

expect finding_at(147).contains("breaks")
expect finding_at(146).contains("consistent")
expect finding_at(104).contains("consistent")
expect finding_at(103).contains("room to spare")
