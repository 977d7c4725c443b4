// These tests run the commands with a record, on the example's volunteers.
import server/scenarios { CommandResult, write_file }
import ./commands { complaint, lot, recorded, verify, with_record, with_six_volunteers }
import ./example

fn with_rows(rows: Str, scene: fn()) { with_record("event,value\n{rows}", scene) }

test "chances are for the next draw, and still list everyone" with scenarios {
  with_record(example.record, () => {
    expect lot("chances", recorded) == CommandResult { stdout: example.new_chances }
  })
}

test "a replacement keeps the order of the first draw" with scenarios {
  stdout = """
    Volunteers SHA-256: 24483de6f5332658e031e2df0218d35ca7cfbdc454f5fe0dede47fe7250ed015
    Quotas SHA-256:     099c66bcd7b71d5d9ce2bf9f0f34317d21aee357b058ea4f432e477ff5d7b0a0
    Record SHA-256:     7cd00df00672156a300cdf8638c0cddb6a5648c1035bb206c30d5ebcdc2fa275
    Volunteers: 10, in 8 groups
    Seats: 5
    Seats to fill: 1
    Valid committees: 3

    WARNING: 2 volunteers are shut out by the quotas:
      Hoda Mansour
      Tarek Nabil
    Nobody is guaranteed a seat.

    Number 17 of 25 seated:
      Karim Fahmy
      Salma Ezzat
      Nadia Lotfy
      Omar Shawky
      Laila Soliman
    Withdrew: Nadia Lotfy

    Newly seated:
      Mariam Girgis

    Committee number 0:
    name           stage   region       specialty
    Karim Fahmy    early   Cairo        medicine
    Salma Ezzat    early   Delta        surgery
    Omar Shawky    senior  Upper Egypt  surgery
    Mariam Girgis  early   Upper Egypt  medicine
    Laila Soliman  senior  Sinai        psychiatry

    attribute  category     min  seats  max
    stage      early          2      3    3
    stage      senior         2      2    3
    region     Cairo          1      1    2
    region     Delta          1      1    2
    region     Upper Egypt    1      2    2
    region     Sinai          1      1    -
    specialty  medicine       1      2    3
    specialty  surgery        1      2    2
    specialty  psychiatry     0      1    1

    """

  stages = "stage,early,2,3\nstage,senior,2,3\n"
  with_rows("drawn,17\nwithdrew,Nadia Lotfy\n", () => {
    write_file("q.csv", example.quotas.replace(stages, "").replace("max\n", "max\n{stages}"))
    expect lot("draw", "{recorded} --number 0") == CommandResult { stdout }
    expect lot("draw", "{recorded} --number 3")
      == complaint(1, "the committees are numbered from 0 to 2, so draw the number again")
  })
}

test "a record without rows has no history" with scenarios {
  with_rows("", () => {
    output = lot("draw", "{recorded} --number 17").stdout
    expect output.contains("\nSeats: 5\nSeats to fill: 5\nValid committees: 25\n\n")
    expect output.contains("a seat:\n  Laila Soliman\n\nNewly seated:\n  Karim Fahmy\n")
  })
}

test "long numbers in the history have commas" with scenarios {
  with_rows("drawn,1234\nwithdrew,V0\n", () => {
    write_file("v.csv", "name\n" + List.filled_by(20, n => "V{n}\n").join(""))
    write_file("q.csv", "attribute,category,min,max\n")
    expect lot("chances", recorded).stdout.contains("\nNumber 1,234 of 15,504 seated:\n")
  })
}

test "there's no draw unless a seat is vacant" with scenarios {
  with_rows("drawn,17\nwithdrew,Mona Adel\n", () => {
    expect lot("chances", recorded) == complaint(1, "no seat is vacant")
    expect lot("draw", "{recorded} --number {each(0, 99)}") == complaint(1, "no seat is vacant")
  })
}

test "a mistake in the record is reported with its file and line" with scenarios {
  with_rows("drawn,17\nwithdrew,Nadia Lotfy\ndrawn,3\nwithdrew,Karim Fahmy\n", () => {
    expect lot("chances", recorded)
      == complaint(2, "r.csv, line 4: the committees are numbered from 0 to 2")
    expect lot("chances", "--record x.csv") == complaint(2, "x.csv: no such file or folder")
  })
}

test "verify numbers a committee afresh after a withdrawal" with scenarios {
  stdout = """
    Volunteers SHA-256: 24483de6f5332658e031e2df0218d35ca7cfbdc454f5fe0dede47fe7250ed015
    Quotas SHA-256:     309d2d7c92e677720b6c0cb8c8fa7fa3c2f623ce287326766c9779c6a32a779b
    Record SHA-256:     9b845b2462ee7e83b1ca878de3ba186c0312432a3fe2e40a015a1a962d212964
    Volunteers: 10, in 8 groups
    Seats: 5
    Seats to fill: 5
    Valid committees: 12

    Withdrew: Mona Adel

    Newly seated:
      Karim Fahmy
      Salma Ezzat
      Nadia Lotfy
      Omar Shawky
      Laila Soliman

    Committee number 7:
    name           region       specialty   stage
    Karim Fahmy    Cairo        medicine    early
    Salma Ezzat    Delta        surgery     early
    Nadia Lotfy    Delta        medicine    senior
    Omar Shawky    Upper Egypt  surgery     senior
    Laila Soliman  Sinai        psychiatry  senior

    attribute  category     min  seats  max
    region     Cairo          1      1    2
    region     Delta          1      2    2
    region     Upper Egypt    1      1    2
    region     Sinai          1      1    -
    specialty  medicine       1      2    3
    specialty  surgery        1      2    2
    specialty  psychiatry     0      1    1
    stage      early          2      2    3
    stage      senior         2      3    3

    No --number was given, so this doesn't show that this committee was drawn.

    """

  with_rows("withdrew,Mona Adel\n", () => {
    expect verify(example.committee, recorded) == CommandResult { stdout }
    expect verify(example.committee, "{recorded} --number 17")
      == complaint(1, "this committee is valid, but its number is 7 and not 17")
  })
}

test "verify names a missing member, and someone who withdrew" with scenarios {
  faults = "it has Nadia Lotfy, who withdrew"
  with_rows("drawn,17\nwithdrew,Nadia Lotfy\ndrawn,1\nwithdrew,Youssef Hanna\n", () => {
    expect verify(example.committee, recorded)
      == complaint(1, "this committee isn't valid: {faults}")
    expect verify(example.committee.replace("Karim Fahmy", "Mona Adel"), recorded)
      == complaint(1, "this committee isn't valid: it lacks Karim Fahmy, who is sitting; {faults}")
  })
}

test "with no seat vacant, verify accepts only the sitting committee" with scenarios {
  record = """
    Date;Value;Event
    3 May;٠١٧;Drawn
    9 May;omar shawky;withdrew
    10 May;NADIA  LOTFY;Withdrew

    17 May;1;drawn
    2 July;Karim Fahmy;withdrew
    9 July;0;drawn
    1 August;Tarek Nabil;withdrew

    """

  stdout = """
    Volunteers SHA-256: 24483de6f5332658e031e2df0218d35ca7cfbdc454f5fe0dede47fe7250ed015
    Quotas SHA-256:     309d2d7c92e677720b6c0cb8c8fa7fa3c2f623ce287326766c9779c6a32a779b
    Record SHA-256:     0ffc130977a3b195527f06c8ef3cdc65f942b2d6c77f4c5e33ad7dc641024764
    Volunteers: 10, in 8 groups
    Seats: 5
    Seats to fill: 0
    Valid committees: 1

    Number 17 of 25 seated:
      Karim Fahmy
      Salma Ezzat
      Nadia Lotfy
      Omar Shawky
      Laila Soliman
    Withdrew: Omar Shawky
    Withdrew: Nadia Lotfy
    Number 1 of 2 seated:
      Hoda Mansour
      Mariam Girgis
    Withdrew: Karim Fahmy
    Number 0 of 2 seated:
      Youssef Hanna
    Withdrew: Tarek Nabil

    Sitting committee:
    name           region       specialty   stage
    Hoda Mansour   Cairo        surgery     senior
    Salma Ezzat    Delta        surgery     early
    Youssef Hanna  Delta        medicine    senior
    Mariam Girgis  Upper Egypt  medicine    early
    Laila Soliman  Sinai        psychiatry  senior

    attribute  category     min  seats  max
    region     Cairo          1      1    2
    region     Delta          1      2    2
    region     Upper Egypt    1      1    2
    region     Sinai          1      1    -
    specialty  medicine       1      2    3
    specialty  surgery        1      2    2
    specialty  psychiatry     0      1    1
    stage      early          2      2    3
    stage      senior         2      3    3

    """

  names = "Laila Soliman\nYoussef Hanna\nHoda Mansour\nSalma Ezzat\nMariam Girgis\n"
  with_record(record, () => {
    expect verify(names, recorded) == CommandResult { stdout }
    expect verify(names, "{recorded} --number 0") == complaint(1, "no seat is vacant")
    expect verify(names.replace("Hoda Mansour", "Mona Adel"), recorded)
      == complaint(1, "this committee isn't valid: it lacks Hoda Mansour, who is sitting")
  })
}

test "the replacement in README.md is verified before and after it's recorded" with scenarios {
  with_record(example.record, () => {
    expect lot("draw", "{recorded} --number 1").stdout
      .contains("\nNewly seated:\n  Hoda Mansour\n  Mariam Girgis\n\n")
    expect verify(example.new_committee, "{recorded} --number 1").exit_code == 0
    write_file("r.csv", "{example.record}drawn,1\n")
    expect verify(example.new_committee, recorded).stdout.contains("\nSitting committee:\n")
  })
}

// Twenty volunteers from two regions, who make 15,000 committees.
fn with_twenty(rows: Str, scene: fn()) {
  with_record("event,value,date\n{rows}", () => {
    write_file("v.csv", "name,region\n" + List.filled_by(20, n => "P{n},r{n % 2}\n").join(""))
    write_file("q.csv", "attribute,category,min,max\nregion,r0,1,4\nregion,r1,1,4\n")
    scene()
  })
}

test "a number that's cut at its comma seats nobody" with scenarios {
  cause = "the number may be cut at a comma, since the next cell is \"345\""
  with_twenty("drawn,12,345\n", () => {
    expect verify("P0\nP1\nP3\nP7\nP19\n", recorded)
      == complaint(2, "r.csv, line 2: {cause}. Quote the whole number, or move that column")
  })
}

test "a row that the comma makes too long gets the advice too" with scenarios {
  message = "r.csv, line 2: this row has 3 cells, but the header has 2: "
    + "the number may be cut at a comma, since the next cell is \"005\". "
    + "Quote the whole number, or move that column"
  with_six_volunteers(() => {
    write_file("r.csv", "event,value\ndrawn,0,005\n")
    expect lot("chances", recorded, seats: 3) == complaint(2, message)
  })
}

test "other digits may follow a number, and any may follow a name" with scenarios {
  stdout = """
    Volunteers SHA-256: 18ead126addadfed6534d7739db413fca39ed082f6887716e511d179000441b9
    Quotas SHA-256:     e0b93a7b00ae214944a2ff9cd337167ccd65ac58466560629ad7f09350117117
    Record SHA-256:     13a9f0711a65e748bfd51e80631fd94a646d60aa366c861a262e1b1bf2fd1f56
    Volunteers: 20, in 2 groups
    Seats: 5
    Seats to fill: 0
    Valid committees: 1

    Number 12,345 of 15,000 seated:
      P8
      P9
      P11
      P14
      P16
    Withdrew: P8
    Number 3 of 15 seated:
      P7

    Sitting committee:
    name  region
    P7    r1
    P9    r1
    P11   r1
    P14   r0
    P16   r0

    attribute  category  min  seats  max
    region     r0          1      2    4
    region     r1          1      3    4

    """

  with_twenty("drawn,\"12,345\",2027\nwithdrew,P8,345\ndrawn,3,17\n", () => {
    expect verify("P7\nP9\nP11\nP14\nP16\n", recorded) == CommandResult { stdout }
  })
}
