The morning's milk at 10:00, against a limit of 4 µg/kg

Released loads
  Mallow/1: unloaded into silo North at 06:15
    (mixture)  9,000 L  has at most 1 µg/kg
    Byrne      5,200 L  cleared by the mixture
    Kelly      3,800 L  cleared by the mixture
  Fermoy/1: unloaded into silo North at 07:50
    (mixture)  7,500 L  has at most 1.34 µg/kg
    Doyle      4,000 L  cleared: its own sample has at most 2.5 µg/kg
    Ó Sé       3,500 L  cleared: its own sample has at most 1 µg/kg
  Kanturk/1: unloaded into silo South at 07:20
    (mixture)  8,400 L  has at most 1 µg/kg
    Brennan    6,000 L  cleared by the mixture
    Healy      2,400 L  cleared by the mixture

Rejected loads
  Mallow/2: rejected at 06:50, traced to Walsh
    (mixture)  9,000 L  has at most 1 µg/kg
    Murphy     4,600 L  cleared by the mixture
    Ryan       4,100 L  cleared by the mixture
    Walsh        300 L  is OVER THE LIMIT at 18 µg/kg
  Fermoy/2: rejected at 08:50, traced to Nolan
    (mixture)  8,000 L  is OVER THE LIMIT at 12.5 µg/kg
    Lynch      3,000 L  cleared: its own sample has at most 1 µg/kg
    Nolan      2,500 L  is OVER THE LIMIT at 40 µg/kg
    Quinn      2,500 L  cleared: its own sample has at most 1 µg/kg

Held loads
  Macroom/1: unloaded into silo East at 10:00
    (mixture)  5,300 L  has at most 1 µg/kg
    Daly       4,400 L  cleared by the mixture
    Foley        900 L  cleared: its own sample has at most 1 µg/kg

Silos
  North: released at 08:00
    16,500 L from Mallow/1, Fermoy/1
    Its sample has at most 1 µg/kg
  South: released at 09:00
    8,400 L from Kanturk/1
    Its sample has at most 1 µg/kg
  East: held
    5,300 L from Macroom/1
    Its sample has no confirmed result

Totals
  Released   24,900 L
  Rejected   17,000 L
  Held        5,300 L
  Collected  47,200 L
