# A helper for the other scripts, which source it.

# society NAME SIZE ATTRIBUTE:CATEGORIES:MIN,MAX...
#
# Writes the volunteers to NAME.csv, and the quotas to NAME.quotas. For each attribute, volunteer Pn
# is in category n mod the number of categories, whose names are its initial and a number.
society() (
  name=$1 size=$2
  shift 2
  awk -v size="$size" -v shape="$*" -v quotas="$name.quotas" 'BEGIN {
    count = split(shape, attributes, " ")
    header = "name"
    print "attribute,category,min,max" > quotas
    for (a = 1; a <= count; a++) {
      split(attributes[a], parts, ":")
      header = header "," parts[1]
      initial[a] = substr(parts[1], 1, 1)
      categories[a] = parts[2]
      for (c = 0; c < categories[a]; c++) print parts[1] "," initial[a] c "," parts[3] > quotas
    }

    print header
    for (n = 0; n < size; n++) {
      row = "P" n
      for (a = 1; a <= count; a++) row = row "," initial[a] n % categories[a]
      print row
    }
  }' > "$name.csv"
)
