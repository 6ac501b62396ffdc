# The glue needs no packages, only the old module.
# files: old/langsim.py
