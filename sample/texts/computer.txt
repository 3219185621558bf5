Манай сургууль арван компьютертэй. Сургуулийн компютерээр бид ном уншиж, зураг зурдаг.
Компьютерийн дэргэд ус тавьж болохгүй.
