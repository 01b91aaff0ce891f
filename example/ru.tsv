Преамбула		Стороны, желая сохранить рыбные запасы Северного моря,
договорились о нижеследующем:
Статья 1	1.	Годовой вылов не превышает 12 500,5 тонны.
Статья 1	2.	Сезон открывается 1 мая 2027 года. Судно длиной более 24 метров сообщает свое местоположение каждые 6 часов.
Статья 1	3.	Каждая Сторона вносит в Фонд 1,5 млн евро.
Статья 2		Каждая Сторона:
Статья 2	б)	проверяет не менее 7,5 процента выгрузок;
Статья 2	в)	сообщает о нарушении пункта 3 статьи 1 в течение 30 дней.
