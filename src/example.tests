// The example that README.md walks through.
pub const seats = 5
pub const volunteers: Str = embed "../example/volunteers.csv"
pub const quotas: Str = embed "../example/quotas.csv"
pub const chances: Str = embed "../example/chances.txt"
pub const draw: Str = embed "../example/draw.txt"
pub const committee: Str = embed "../example/committee.txt"
pub const record: Str = embed "../example/record.csv"
pub const new_chances: Str = embed "../example/new_chances.txt"
pub const new_committee: Str = embed "../example/new_committee.txt"
