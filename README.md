# Boot Entry Catalog

An HTTP service that stores uploaded boot entry files for groups of machines.
