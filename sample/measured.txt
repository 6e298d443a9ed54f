# A made-up experiment: all the genes that it measured.
ACO2
AEN
ALDOA
APEX1
ARF1
ATM
ATP5F1A
ATP5F1B
ATR
AURKA
AURKB
BAG3
BARD1
BAX
BBC3
BCL2
BRCA1
BRCA2
BUB1
BUB1B
BUB3
C1orf43
CASP3
CASP7
CASP8
CASP9
CAT
CCNB1
CDC20
CDC45
CDC6
CDK1
CDKN1A
CENPE
CHEK1
CHEK2
CLTC
COPA
COPB1
COX4I1
COX5A
CRYAB
CS
CYC1
CYP51A1
DHCR7
DLST
DNAJB1
DNM2
EEF1A1
EEF2
EIF2S1
EIF4A1
EIF4E
ENO1
ESPL1
EXO1
FAM98A
FDFT1
FDPS
FEN1
FH
GADD45A
GAPDH
GEN1
GPI
GPX1
GSDMD
HK1
HK2
HMGCR
HMGCS1
HMOX1
HSF1
HSP90AA1
HSPA1A
HSPA8
HSPB1
HSPH1
IDH2
IDH3A
KIF11
LIG1
LIG3
LIG4
LSS
MAD1L1
MAD2L1
MCL1
MCM2
MCM3
MCM5
MCM7
MDH2
MDM2
MLH1
MLKL
MRE11
MSH2
MSH3
MSH6
MUS81
MUTYH
MVD
MVK
NBN
NDUFA9
NDUFS1
NDUFV1
NFE2L2
NQO1
NSF
OGDH
OGG1
ORC1
PALB2
PARP1
PCNA
PFKL
PFKM
PGAM1
PGK1
PKM
PLK1
PMAIP1
PMS2
POLA1
POLB
POLD1
POLE
PRDX1
PRKDC
PVT1
RAB11A
RAB1A
RAB5A
RAB7A
RAD51
RAD52
RFC1
RIPK1
RIPK3
RMI1
RPL11
RPL3
RPL4
RPL5
RPL7
RPL8
RPS2
RPS27L
RPS3
RPS6
RPS8
SCO2
SDHA
SDHB
SEC23A
SEC24C
SESN1
SLX4
SOD1
SOD2
SQLE
STIP1
STX5
SUCLG1
TMEM50A
TOP3A
TP53
TP53BP1
TPI1
TTK
TXN
UNG
UQCRC1
UQCRC2
VAMP3
XIAP
XRCC1
XRCC4
XRCC5
XRCC6
ZNF207
