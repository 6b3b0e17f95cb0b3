ã(ﬂ]Åj∏+å°Àê¡÷‚~1`,ÿ¡é„Aú]\ç+≤Íf