# A phrase file for Second Left After the Bakery. Copy it, and change what follows each = sign.

# All six of these words are needed.
left = izquierda
right = derecha
first = primera
second = segunda
third = tercera
fourth = cuarta

# A landmark's label is shown on the map, so keep it short and in the student's own language.
# Any word can have several forms, with | between them. {landmark} in a phrase is filled with the
# first form, {landmark:2} with the second, and so on.
landmark bakery = la panadería | a la panadería | de la panadería
landmark butcher = la carnicería | a la carnicería | de la carnicería
landmark bookshop = la librería | a la librería | de la librería
landmark library = la biblioteca | a la biblioteca | de la biblioteca
landmark church = la iglesia | a la iglesia | de la iglesia
landmark school = el colegio | al colegio | del colegio
landmark market = el mercado | al mercado | del mercado
landmark fountain = la fuente | a la fuente | de la fuente
landmark bank = el banco | al banco | del banco
landmark cinema = el cine | al cine | del cine

# Pair two landmarks that students confuse, by their labels. Pairs are the first to get places in a
# town, and errands test whether a student can tell their two words apart.
pair = bookshop | library
pair = bakery | butcher

# The name before each phrase says what it has to mean. Repeat a name to add another wording.
# "turn" and "go to corner" are needed, and the rest can be left out.
# A town has two of each landmark, and the one that's meant is always straight ahead. So your own
# wording should say to go straight on. Your phrases are shown just as you write them.

# Turn where you stand.
turn = Gire aquí a la {side}.

# Count the streets on that side, and turn into the one that's named.
take street = Tome la {ordinal} calle a la {side}.
take street = Métase por la {ordinal} a la {side}.

# Go straight on to the landmark, and turn there.
turn at landmark = Al llegar {landmark:2}, gire a la {side}.
turn at landmark = Doble a la {side} en {landmark}.

# Count the streets on that side that come after the landmark's own corner, and turn.
take street after landmark = Tome la {ordinal} a la {side} después {landmark:3}.
take street after landmark = Pase {landmark} y luego tome la {ordinal} a la {side}.

# Go straight on, counting every corner.
go to corner = Siga recto hasta la {ordinal} esquina.

# Go straight on to the landmark.
go to landmark = Camine todo recto hasta {landmark}.

# Go straight on, counting every corner that comes after the landmark's own.
go to corner after landmark = Vaya hasta la {ordinal} esquina después {landmark:3}.
