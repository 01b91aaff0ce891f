Préambule		Les Parties, désireuses de conserver les poissons de la mer du Nord,
sont convenues de ce qui suit :
Article premier	1.	Les captures annuelles ne dépassent pas 12 500,5 tonnes.
Article premier	2.	La campagne s'ouvre le 1er mars 2027.
Article premier		Tout navire de plus de 24 mètres communique sa position toutes les 6 heures.
Article premier	3.	Chaque Partie verse 1 500 000 euros au Fonds.
Article 2		Chaque Partie :
Article 2	i)	tient un registre de ses navires ;
Article 2	ii)	inspecte au moins 75 % des débarquements ;
Article 2	iii)	signale sous 30 jours toute violation du paragraphe 1 de l'article premier.
