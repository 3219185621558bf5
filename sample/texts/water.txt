Нар гол, нуурын усыг халаана. Ус ууршиж, үүл болно. Үүлнээс бороо, цас орно. Борооны ус голд цутгаж, дахин нуурт хүрнэ.

Асуулт: Ус хэдэн хэмд буцалдаг вэ? [[Хариу: далайн түвшинд зуун хэмд.]]
