# What These Genes Share

A terminal browser that ranks the gene functions that turn up unusually often in a researcher's list.
