# One character on each line: the name to show, and then any nicknames.
Mira Vale: Mira, Skipper, the Captain
Tobin Ash: Tobin, Toby
Queen Isaude: Isaude, the Queen
Ann Harrow: Ann
Ann-Marie Quill: Ann-Marie, Quill
Corvin Drake: Corvin, the Captain
Old Will: Will
Zoë O'Dell: Zoë
Brother Fen: Fen
Pip
The Cartographer
Juniper: June
Doctor Lark: Lark
Mira's mother
Sir Reginald
