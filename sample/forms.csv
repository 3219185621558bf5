kind,form,base
ending,ын,
ending,ийн,
ending,ны,
ending,ний,
ending,ыг,
ending,ийг,
ending,г,
ending,д,
ending,т,
ending,нд,
ending,аас,
ending,ээс,
ending,оос,
ending,өөс,
ending,аар,
ending,ээр,
ending,оор,
ending,өөр,
ending,тай,
ending,тэй,
ending,той,
ending,ууд,
ending,үүд,
ending,аа,
ending,ээ,
ending,оо,
ending,өө,
ending,ийн,ь
spelling,компютер,компьютер
spelling,эврээ,эвэр
word,ард,
