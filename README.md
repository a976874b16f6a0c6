# touchtargets
A Stet package that grows small controls into larger, invisible hit areas.
