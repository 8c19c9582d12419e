# The command changes hands in chapter 40.
Mira Vale: called the Captain: 1 to 40
Corvin Drake: called the Captain: 40 to end

# These two were written out on purpose.
Old Will: away: 38 to end
Tobin Ash: away: 34 to 60
