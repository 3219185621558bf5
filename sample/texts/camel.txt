Эрт урьд цагт тэмээ сайхан эвэртэй байжээ. Нэг өдөр тэмээ голоос ус ууж байтал буга ирж, эврийг нь түр гуйжээ.
Тэмээ эврээ өгсөн боловч буга эргэж ирсэнгүй. Тэр цагаас хойш тэмээ ус уух бүрдээ алсыг ширтэж, бугыг хүлээдэг болжээ.
