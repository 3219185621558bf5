Нэгдүгээр даалгаврын хариу: ус тэг хэмд хөлдөнө.
