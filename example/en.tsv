Preamble		The Parties, wishing to conserve the fish of the Northern Sea,
have agreed as follows:
Article 1	1.	The annual catch shall not exceed 12,500.5 tonnes.
Article 1	2.	The season opens on May 1, 2027. A vessel that is longer than 24 metres shall report its position every 6 hours.
Article 1	3.	Each Party shall pay 1.5 million euros into the Fund.
Article 2		Each Party shall:
Article 2	(a)	keep a register of its vessels;
Article 2	(b)	inspect at least 7.5 per cent of landings;
Article 2	(c)	report any breach of article 1(1) within 30 days.
