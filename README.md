# Chain of document converters

A TCP relay that streams a document through a chain of converters, chosen so that the features its sender can't afford to lose are kept.
