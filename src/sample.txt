Ode to Joy | Ludwig van Beethoven | F#4 F#4 G4 A4 A4 G4 F#4 E4 D4 D4 E4 F#4 F#4. E4/8 E4/2
Für Elise | Ludwig van Beethoven | E5/8 D#5/8 E5/8 D#5/8 E5/8 B4/8 D5/8 C5/8 A4. C4/8 E4/8 A4/8 B4. E4/8 G#4/8 B4/8 C5.
Symphony No. 5 | Ludwig van Beethoven | G4/8 G4/8 G4/8 Eb4/2 F4/8 F4/8 F4/8 D4/1 G4/8 G4/8 G4/8 Eb4/8 Ab4/8 Ab4/8 Ab4/8 G4/8
Eine kleine Nachtmusik | Wolfgang Amadeus Mozart | G4. D4/8 G4. D4/8 G4/8 D4/8 G4/8 B4/8 D5/2 C5. A4/8 C5. A4/8 C5/8 A4/8 F#4/8 A4/8 D4/2
Rondo alla Turca | Wolfgang Amadeus Mozart | B4/16 A4/16 G#4/16 A4/16 C5 D5/16 C5/16 B4/16 C5/16 E5 F5/16 E5/16 D#5/16 E5/16 B5/16 A5/16 G#5/16 A5/16
Minuet in G | Christian Petzold | D5 G4/8 A4/8 B4/8 C5/8 D5 G4 G4 E5 C5/8 D5/8 E5/8 F#5/8 G5 G4 G4
Jesu, Joy of Man's Desiring | Johann Sebastian Bach | G4/8 A4/8 B4/8 D5/8 C5/8 C5/8 E5/8 D5/8 D5/8 G5/8 F#5/8 G5/8 D5/8 B4/8 G4/8
Canon in D | Johann Pachelbel | F#5/2 E5/2 D5/2 C#5/2 B4/2 A4/2 B4/2 C#5/2 D5/2 C#5/2 B4/2 A4/2 G4/2 F#4/2 G4/2 E4/2
Morning Mood | Edvard Grieg | B4 G#4 F#4 E4 F#4 G#4 B4 G#4 F#4 E4 F#4/8 G#4/8 F#4/8 G#4/8 B4 G#4 B4 C#5
In the Hall of the Mountain King | Edvard Grieg | B3/8 C#4/8 D4/8 E4/8 F#4/8 D4/8 F#4 F4/8 C#4/8 F4 E4/8 C4/8 E4
Lullaby | Johannes Brahms | E4/8 E4/8 G4. E4/8 E4 G4/2 E4/8 G4/8 C5 B4. A4/8 A4 G4
Largo from the New World Symphony | Antonín Dvořák | E4. G4/8 G4/2 E4. D4/8 C4/2 D4. E4/8 G4. E4/8 D4/1
The Entertainer | Scott Joplin | D4/8 D#4/8 E4/8 C5 E4/8 C5 E4/8 C5/2. C5/8 D5/8 D#5/8 E5/8 C5/8 D5/8 E5 B4/8 D5 C5/2.
Silent Night | Franz Gruber | G4. A4/8 G4 E4/2. G4. A4/8 G4 E4/2. D5/2 D5 B4/2. C5/2 C5 G4/2.
Twinkle, Twinkle, Little Star | Traditional | C4 C4 G4 G4 A4 A4 G4/2 F4 F4 E4 E4 D4 D4 C4/2
Greensleeves | Traditional | A4 C5/2 D5 E5. F5/8 E5 D5/2 B4 G4. A4/8 B4 C5/2 A4 A4. G#4/8 A4 B4/2 G#4 E4/2
Amazing Grace | Traditional | D4 G4/2 B4/8 G4/8 B4/2 A4 G4/2 E4 D4/2 D4 G4/2 B4/8 G4/8 B4/2 A4 D5/2.
Happy Birthday | Traditional | G4/8. G4/16 A4 G4 C5 B4/2 G4/8. G4/16 A4 G4 D5 C5/2
