# Home Looms and Van Days

An HTTP service that books a tweed mill's orders onto home weavers' looms. SPEC.md has the brief.
