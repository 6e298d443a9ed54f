format-version: 1.2
remark: A made-up vocabulary, for trying the program.

[Term]
id: FN:0001
name: biological process
def: "Anything that a cell does." []

[Term]
id: FN:0002
name: response to stress
def: "A change in a cell's activity after a harmful disturbance." []
is_a: FN:0001 ! biological process

[Term]
id: FN:0003
name: metabolism
def: "The reactions by which a cell builds and breaks down its molecules." []
is_a: FN:0001 ! biological process

[Term]
id: FN:0004
name: cell cycle
def: "The events by which a cell copies its genome and divides." []
is_a: FN:0001 ! biological process

[Term]
id: FN:0005
name: programmed cell death
def: "Death of a cell that its own signals bring about." []
is_a: FN:0001 ! biological process

[Term]
id: FN:0006
name: DNA damage response
def: "What a cell does when it finds that its DNA is damaged." []
is_a: FN:0002 ! response to stress

[Term]
id: FN:0007
name: response to heat
def: "Refolding or clearing the proteins that heat has damaged." []
is_a: FN:0002 ! response to stress

[Term]
id: FN:0008
name: response to oxidative stress
def: "Removing reactive oxygen, and mending what it has damaged." []
is_a: FN:0002 ! response to stress

[Term]
id: FN:0009
name: DNA metabolism
def: "The reactions that make, change or break down DNA." []
is_a: FN:0003 ! metabolism

[Term]
id: FN:0010
name: DNA repair
def: "Restoring DNA after damage." []
is_a: FN:0006 ! DNA damage response
is_a: FN:0009 ! DNA metabolism

[Term]
id: FN:0011
name: double-strand break repair
def: "Rejoining DNA of which both strands are broken." []
is_a: FN:0010 ! DNA repair

[Term]
id: FN:0012
name: homologous recombination
def: "Mending a break by copying from the sister chromatid." []
is_a: FN:0011 ! double-strand break repair
is_a: FN:0016 ! DNA recombination

[Term]
id: FN:0013
name: non-homologous end joining
def: "Mending a break by joining its ends directly." []
is_a: FN:0011 ! double-strand break repair

[Term]
id: FN:0014
name: base excision repair
def: "Cutting out and replacing one damaged base." []
is_a: FN:0010 ! DNA repair

[Term]
id: FN:0015
name: mismatch repair
def: "Correcting bases that were wrongly paired in replication." []
is_a: FN:0010 ! DNA repair

[Term]
id: FN:0016
name: DNA recombination
def: "Exchanging stretches of DNA between molecules." []
is_a: FN:0009 ! DNA metabolism

[Term]
id: FN:0017
name: DNA replication
def: "Copying the genome." []
is_a: FN:0009 ! DNA metabolism
relationship: part_of FN:0004 ! cell cycle

[Term]
id: FN:0018
name: cell cycle checkpoint
def: "Holding up division until an earlier step is complete." []
relationship: part_of FN:0004 ! cell cycle

[Term]
id: FN:0019
name: DNA damage checkpoint
def: "Holding up division until damaged DNA is mended." []
is_a: FN:0018 ! cell cycle checkpoint
is_a: FN:0006 ! DNA damage response

[Term]
id: FN:0020
name: spindle checkpoint
def: "Holding up division until every chromosome is attached." []
is_a: FN:0018 ! cell cycle checkpoint
relationship: part_of FN:0021 ! mitosis

[Term]
id: FN:0021
name: mitosis
def: "Sharing the chromosomes between two nuclei." []
relationship: part_of FN:0004 ! cell cycle

[Term]
id: FN:0022
name: meiosis
def: "The divisions that make eggs and sperm." []
relationship: part_of FN:0004 ! cell cycle

[Term]
id: FN:0023
name: apoptosis after DNA damage
def: "Death of a cell whose DNA is beyond repair." []
is_a: FN:0005 ! programmed cell death
is_a: FN:0006 ! DNA damage response

[Term]
id: FN:0024
name: energy metabolism
def: "Getting energy from food molecules." []
is_a: FN:0003 ! metabolism

[Term]
id: FN:0025
name: glycolysis
def: "Breaking glucose down to pyruvate." []
is_a: FN:0024 ! energy metabolism

[Term]
id: FN:0026
name: citric acid cycle
def: "Oxidizing acetyl groups to carbon dioxide." []
is_a: FN:0024 ! energy metabolism

[Term]
id: FN:0027
name: oxidative phosphorylation
def: "Making ATP from the flow of electrons to oxygen." []
is_a: FN:0024 ! energy metabolism

[Term]
id: FN:0028
name: cholesterol synthesis
def: "Making cholesterol from acetyl groups." []
is_a: FN:0003 ! metabolism

[Term]
id: FN:0029
name: translation
def: "Making a protein from its messenger RNA." []
is_a: FN:0003 ! metabolism

[Term]
id: FN:0030
name: vesicle transport
def: "Moving cargo about the cell in membrane sacs." []
is_a: FN:0001 ! biological process
