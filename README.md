# First Look for Boutiques

An HTTP showroom feed that previews each new style to boutiques that don't compete with each other.
