# A made-up experiment: the genes that rose after radiation.
AEN
ATM
BARD1
BAX
BBC3
BRCA1
BRCA2
CDKN1A
CHEK1
CHEK2
DMC1
FDXR
GADD45A
GPX1
LIG4
MDM2
MRE11
NBN
PALB2
PARP1
PMAIP1
PRKDC
PVT1
RAD51
RPS27L
SCO2
SESN1
TP53BP1
XRCC4
