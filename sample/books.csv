file,title,author,subjects,grades,audience
texts/camel.txt,Тэмээ ба буга,Ардын үлгэр,Уран зохиол,2;3,students
texts/water.txt,Усны эргэлт,,Байгалийн ухаан;Газар зүй,5,students
texts/nature.txt,Байгаль 5,,Байгалийн ухаан,5,students
texts/computer.txt,Миний анхны компьютер,,Мэдээлэл зүй,5;6,students
texts/exam.txt,Шалгалтын түлхүүр,,Байгалийн ухаан,5,teachers
