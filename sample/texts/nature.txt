Энэ номоор бид ус, агаар хоёрын тухай үзнэ.

# Ус
Далайн ус давстай.

## Бороо
Нар усыг халаана. Усны уур үүл болно.
Үүлнээс ус дусна.

# Агаар

## Дасгал [[арван минут]]
Агаарт ус бий юу?
Ус [[=зуун]] хэмд буцална.
Усны уур [[=үүл]] болж, түүнээс [[=бороо]] орно.

[[## Багшид
Хүйтэн шилэнд дусал тогтохыг үзүүл.]]
