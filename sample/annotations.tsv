# Made up, for trying the program.
BCL2	FN:0005
MCL1	FN:0005
CASP3	FN:0005
CASP7	FN:0005
CASP8	FN:0005
CASP9	FN:0005
XIAP	FN:0005
RIPK1	FN:0005
RIPK3	FN:0005
MLKL	FN:0005
GSDMD	FN:0005
HSF1	FN:0007
HSPA1A	FN:0007
HSPA8	FN:0007
HSPB1	FN:0007
HSPH1	FN:0007
DNAJB1	FN:0007
HSP90AA1	FN:0007
BAG3	FN:0007
CRYAB	FN:0007
STIP1	FN:0007
SESN1	FN:0008
GPX1	FN:0008
SOD1	FN:0008
SOD2	FN:0008
CAT	FN:0008
PRDX1	FN:0008
TXN	FN:0008
NQO1	FN:0008
HMOX1	FN:0008
NFE2L2	FN:0008
OGG1	FN:0008
MRE11	FN:0011
NBN	FN:0011
ATM	FN:0011
BRCA1	FN:0012
BRCA2	FN:0012
RAD51	FN:0012
PALB2	FN:0012
BARD1	FN:0012
MRE11	FN:0012
RAD52	FN:0012
XRCC4	FN:0013
LIG4	FN:0013
PRKDC	FN:0013
TP53BP1	FN:0013
XRCC5	FN:0013
XRCC6	FN:0013
OGG1	FN:0014
APEX1	FN:0014
POLB	FN:0014
XRCC1	FN:0014
LIG3	FN:0014
UNG	FN:0014
PARP1	FN:0014
MUTYH	FN:0014
MSH2	FN:0015
MSH3	FN:0015
MSH6	FN:0015
MLH1	FN:0015
PMS2	FN:0015
EXO1	FN:0015
PCNA	FN:0015
TOP3A	FN:0016
RMI1	FN:0016
MUS81	FN:0016
GEN1	FN:0016
SLX4	FN:0016
PCNA	FN:0017
POLA1	FN:0017
POLD1	FN:0017
POLE	FN:0017
MCM2	FN:0017
MCM3	FN:0017
MCM5	FN:0017
MCM7	FN:0017
ORC1	FN:0017
CDC6	FN:0017
CDC45	FN:0017
RFC1	FN:0017
FEN1	FN:0017
LIG1	FN:0017
ATM	FN:0019
CHEK1	FN:0019
CHEK2	FN:0019
CDKN1A	FN:0019
MDM2	FN:0019
GADD45A	FN:0019
BRCA1	FN:0019
TP53	FN:0019
ATR	FN:0019
BUB1	FN:0020
BUB1B	FN:0020
BUB3	FN:0020
MAD1L1	FN:0020
MAD2L1	FN:0020
TTK	FN:0020
CDK1	FN:0021
CCNB1	FN:0021
PLK1	FN:0021
AURKA	FN:0021
AURKB	FN:0021
CDC20	FN:0021
KIF11	FN:0021
CENPE	FN:0021
ESPL1	FN:0021
SPO11	FN:0022
DMC1	FN:0022
SYCP1	FN:0022
BAX	FN:0023
BBC3	FN:0023
PMAIP1	FN:0023
AEN	FN:0023
ATM	FN:0023
TP53	FN:0023
HK1	FN:0025
HK2	FN:0025
GPI	FN:0025
PFKL	FN:0025
PFKM	FN:0025
ALDOA	FN:0025
TPI1	FN:0025
GAPDH	FN:0025
PGK1	FN:0025
PGAM1	FN:0025
ENO1	FN:0025
PKM	FN:0025
CS	FN:0026
ACO2	FN:0026
IDH2	FN:0026
IDH3A	FN:0026
OGDH	FN:0026
DLST	FN:0026
SUCLG1	FN:0026
SDHA	FN:0026
SDHB	FN:0026
FH	FN:0026
MDH2	FN:0026
SDHA	FN:0027
SDHB	FN:0027
NDUFS1	FN:0027
NDUFV1	FN:0027
NDUFA9	FN:0027
UQCRC1	FN:0027
UQCRC2	FN:0027
CYC1	FN:0027
COX4I1	FN:0027
COX5A	FN:0027
ATP5F1A	FN:0027
ATP5F1B	FN:0027
SCO2	FN:0027
HMGCR	FN:0028
HMGCS1	FN:0028
MVK	FN:0028
MVD	FN:0028
FDPS	FN:0028
FDFT1	FN:0028
SQLE	FN:0028
LSS	FN:0028
CYP51A1	FN:0028
DHCR7	FN:0028
RPL3	FN:0029
RPL4	FN:0029
RPL5	FN:0029
RPL7	FN:0029
RPL8	FN:0029
RPL11	FN:0029
RPS2	FN:0029
RPS3	FN:0029
RPS6	FN:0029
RPS8	FN:0029
RPS27L	FN:0029
EIF4E	FN:0029
EIF4A1	FN:0029
EIF2S1	FN:0029
EEF1A1	FN:0029
EEF2	FN:0029
RAB1A	FN:0030
RAB5A	FN:0030
RAB7A	FN:0030
RAB11A	FN:0030
CLTC	FN:0030
COPA	FN:0030
COPB1	FN:0030
SEC23A	FN:0030
SEC24C	FN:0030
STX5	FN:0030
VAMP3	FN:0030
NSF	FN:0030
ARF1	FN:0030
DNM2	FN:0030
