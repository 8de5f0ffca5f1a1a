40200000000	srv/shop/media/intro.mp4
7200	srv/shop-dev/index.php
20480	srv/shop/index.php
56000000000	srv/shop/media/tour.mp4
312	srv/notes.txt
70100	srv/shop/lib/basket.php
3100000000	srv/shop-dev/logs/error.log
