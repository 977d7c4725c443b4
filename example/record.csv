event,value
drawn,17
withdrew,Nadia Lotfy
withdrew,Omar Shawky
