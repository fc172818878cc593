P6
320 192
255
ZZZZZZZZZZZZZZZZZZZZZZZZZZZZZZZZZZZZZZZZZZZZZZZZZZZZZZZZZZZZZZZZZZZZZZZZZZZZZZZZZZZZZZZZZZZZZZZZZZZZZZZZZZZZZZZZZZZZZZZZZZZZZZZZZZZZZZZZZZZZZZZZZZZZZZZZZZZZZZZZZZZZZZZZZZZZZZZZZZZZZZZZZZZZZZZZZZZZZZZZZZZZZZZZZZZZZZZZZZZZZZZZZZZZZZZZZZZZZZZZZZZZZZZZZZZZZZZZZZZZZZZZZZZZZZZZZZZZZZZZZZZZZZZZZZZZZZZZZZZZZZZZZZZZZZZZZZZZZZZZZZZZZZZZZZZZZZZZZZZZZZZZZZZZZZZZZZZZZZZZZZZZZZZZZZZZZZZZZZZZZZZZZZZZZZZZZZZZZZZZZZZZZZZZZZZZZZZZZZZZZZZZZZZZZZZZZZZZZZZZZZZZZZZZZZZZZZZZZZZZZZZZZZZZZZZZZZZZZZZZZZZZZZZZZZZZZZZZZZZZZZZZZZZZZZZZZZZZZZZZZZZZZZZZZZZZZZZZZZZZZZZZZZZZZZZZZZZZZZZZZZZZZZZZZZZZZZZZZZZZZZZZZZZZZZZZZZZZZZZZZZZZZZZZZZZZZZZZZZZZZZZZZZZZZZZZZZZZZZZZZZZZZZZZZZZZZZZZZZZZZZZZZZZZZZZZZZZZZZZZZZZZZZZZZZZZZZZZZZZZZZZZZZZZZZZZZZZZZZZZZZZZZZZZZZZZZZZZZZZZZZZZZZZZZZZZZZZZZZZZZZZZZZZZZZZZZZZZZZZZZZZZZZZZZZZZZZZZZZZZZZZZZZZZZZZZZZZZZZZZZZZZZ-Z-Z-Z-Z-Z-Z-Z-Z-Z-Z-Z-Z-Z-Z-Z-Z-Z-Z-Z-Z-Z-Z-Z-Z-Z-Z-Z-Z-Z-Z-Z-Z-Z-Z-Z-Z-Z-Z-Z-Z-Z-Z-Z-Z-Z-ZZZZZZZZZZZZZZZZZZZZZZZZZZZZZZZZZZZZZZZZZZZZZZZZZZZZZZZZZZZZZZZZZZZZZZZZZZZZZZZZZZZZZZZZZZZZZZZZZZZZZZZZZZZZZZZZZZZZZZZZZZZZZZZZZZZZZZZZZZZZZZZZZZZZZZZZZZZZZZZZZZZZZZZZZZZZZZZZZZZZZZZZZZZZZZZZZZZZZZZZZZZZZZZZZZZZZZZZZZZZZZZZZZZZZZZZZZZZZZZZZZZZZZZZZZZZZZZZZZZZZZ-Z-Z--Z--Z--Z--Z--Z--Z--Z--Z--Z--Z--Z--Z--Z--Z--Z--Z--Z--Z--Z--Z--Z--Z--Z--Z--Z--Z--Z--Z--Z--Z--Z--Z--Z--Z--Z--Z--Z--Z--Z--Z--Z--Z--Z--Z--Z--Z--Z--Z--Z--Z--Z--Z--Z--Z--Z--Z--Z--Z--Z--Z--Z--Z--Z--Z--Z--Z--Z--Z-Z-ZZZZZZZZZZZZZZZZZZZZZZZZZZZZZZZZZZZZZZZZZZZZZZZZZZZZZZZZZZZZZZZZZZZZZZZZZZZZZZZZZZZZZZZZZZZZZZZZZZZZZZZZZZZZZZZZZZZZZZZZZZZZZZZZZZZZZZZZZZZZZZZZZZZZZZZZZZZZZZZZZZZZZZZZZZZZZZZZZZZZZZZZZZZZZZZZZZZZZZZZZZZZZZZZZZZZZZZZZZZZZZZZZZZZZZZZZZ-Z-Z-Z-Z-Z--Z--Z--Z--Z--Z--Z--Z--Z--Z--Z--Z--Z--Z--Z--Z--Z--Z--Z--Z--Z--Z--Z--Z--Z--Z--Z--Z--Z--Z--Z--Z--Z--Z--Z--Z--Z--Z--Z--Z--Z--Z--Z--Z--Z--Z--Z--Z--Z--Z--Z--Z--Z--Z--Z--Z--Z--Z--Z--Z--Z--Z--Z--Z--Z--Z--Z--Z--Z--Z--Z--Z--Z--Z--Z--Z--Z--Z--Z--Z--Z--Z--Z--Z--Z--Z--Z--Z--Z--Z--Z--Z--Z-Z-Z-Z-Z-ZZZZZZZZZZZZZZZZZZZZZZZZZZZZZZZZZZZZZZZZZZZZZZZZZZZZZZZZZZZZZZZZZZZZZZZZZZZZZZZZZZZZZZZZZZZZZZZZZZZZZZZZZZZZZZZZZZZZZZZZZZZZZZZZZZZZZZZZZZZZZZZZZZZZZZZZZZZZZZZZZZZZZZZZZZZZZZZZZZZZZZZZZZZZZZZZZZZZZZZZZZZZ-Z-Z-Z-Z-Z-Z-Z-Z-Z-Z--Z--Z--Z--Z--Z--Z--Z--Z--Z--Z--Z--Z--Z--Z--Z--Z--Z--Z--Z--Z--Z--Z--Z--Z--Z--Z--Z--Z--Z--Z--Z--Z--Z--Z--Z--Z--Z--Z--Z--Z--Z--Z--Z--Z--Z--Z--Z--Z--Z--Z--Z--Z--Z--Z--Z--Z--Z--Z--Z--Z--Z--Z--Z--Z--Z--Z--Z--Z--Z--Z--Z--Z--Z--Z--Z--Z--Z--Z--Z--Z--Z--Z--Z--Z--Z--Z--Z--Z--Z--Z--Z--Z--Z--Z--Z--Z--Z--Z--Z--Z--Z--Z--Z--Z--Z--Z--Z--Z--Z--Z--Z--Z-Z-Z-Z-Z-Z-Z-Z-Z-Z-ZZZZZZZZZZZZZZZZZZZZZZZZZZZZZZZZZZZZZZZZZZZZZZZZZZZZZZZZZZZZZZZZZZZZZZZZZZZZZZZZZZZZZZZZZZZZZZZZZZZZZZZZZZZZZZZZZZZZZZZZZZZZZZZZZZZZZZZZZZZZZZZZZZZZZZZZZZZZZZZZZZZZZZZZZZZ-Z-Z-Z-Z-Z-Z-Z-Z-Z-Z-Z-Z-Z-Z-Z-Z-Z-Z-Z--Z--Z--Z--Z--Z--Z--Z--Z--Z--Z--Z--Z--Z--Z--Z--Z--Z--Z--Z--Z--Z--Z--Z--Z--Z--Z--Z--Z--Z--Z--Z--Z--Z--Z--Z--Z--Z--Z--Z--Z--Z--Z--Z--Z--Z--Z--Z--Z--Z--Z--Z--Z--Z--Z--Z--Z--Z--Z--Z--Z--Z--Z--Z--Z--Z--Z--Z--Z--Z--Z--Z--Z--Z--Z--Z--Z--Z--Z--Z--Z--Z--Z--Z--Z--Z--Z--Z--Z--Z--Z--Z--Z--Z--Z--Z--Z--Z--Z--Z--Z--Z--Z--Z--Z--Z--Z--Z--Z--Z--Z--Z--Z--Z--Z--Z--Z--Z--Z--Z--Z--Z--Z--Z--Z--Z--Z--Z--Z--Z--Z-Z-Z-Z-Z-Z-Z-Z-Z-Z-Z-Z-Z-Z-Z-Z-Z-Z-Z-ZZZZZZZZZZZZZZZZZZZZZZZZZZZZZZZZZZZZZZZZZZZZZZZZZZZZZZZZZZZZZZZZZZZZZZZZZZZZZZZZZZZZZZZZZZZZZZZZZZZZZZZZZZZZZZZZZZZZZZZZZZZZZZZZZZZ-Z-Z-Z-Z-Z-Z-Z-Z-Z-Z-Z-Z-Z-Z-Z-Z-Z-Z-Z-Z-Z-Z-Z-Z-Z-Z-Z-Z-Z-Z-Z-Z--Z--Z--Z--Z--Z--Z--Z--Z--Z--Z--Z--Z--Z--Z--Z--Z--Z--Z--Z--Z--Z--Z--Z--Z--Z--Z--Z--Z--Z--Z--Z--Z--Z--Z--Z--Z--Z--Z--Z--Z--Z--Z--Z--Z--Z--Z--Z--Z--Z--Z--Z--Z--Z--Z--Z--Z--Z--Z--Z--Z--Z--Z--Z--Z--Z--Z--Z--Z--Z--Z--Z--Z--Z--Z--Z--Z--Z--Z--Z--Z--Z--Z--Z--Z--Z--Z--Z--Z--Z--Z--Z--Z--Z--Z--Z--Z--Z--Z--Z--Z--Z--Z--Z--Z--Z--Z--Z--Z--Z--Z--Z--Z--Z--Z--Z--Z--Z--Z--Z--Z--Z--Z--Z--Z--Z--Z--Z--Z--Z--Z--Z--Z--Z--Z--Z--Z--Z--Z--Z--Z--Z--Z--Z--Z--Z--Z--Z--Z-Z-Z-Z-Z-Z-Z-Z-Z-Z-Z-Z-Z-Z-Z-Z-Z-Z-Z-Z-Z-Z-Z-Z-Z-Z-Z-Z-Z-Z-Z-Z-ZZZZZZZZZZZZZZZZZZZZZZZZZZZZZZZZZZZZZZZZZZZZZZZZZZZZZZZZZZZZZZZZZZZZZZ-Z-Z-Z-Z-Z-Z-Z-Z-Z-Z-Z-Z-Z-Z-Z-Z-Z-Z-Z-Z-Z-Z-Z-Z-Z-Z-Z-Z-Z-Z-Z-Z-Z-Z-Z-Z-Z-Z-Z-Z-Z-Z-Z-Z-Z-Z-Z-Z-Z-Z-Z-Z-Z-Z-Z-Z-Z-Z-Z-Z-Z--Z--Z--Z--Z--Z--Z--i--i--i--i--i--i--i--i--i--i--i--i--i--i--i--i--i--i--i--i--i--i--i--i--i--i--i--i--i--i--i--i--i--i--i--i--i--i--i--i--i--i--i--i--i--i--i--i--i--i--i--i--i--i--i--i--i--i--i--i--i--i--i--i--i--i--i--i--i--i--i--i--i--i--i--i--i--i--i--i--i--i--i--i--i--i--i--i--i--i--i--i--i--i--i--i--i--i--i--i--i--i--i--i--i--i--i--i--i--i--i--i--i--i--i--i--i--i--i--i--i--i--i--i--i--i--i--i--i--i--i--i--i--i--i--i--i--i--i--i--i--i--i--i--i--i--i--i--i--i--i--i--i--i--i--i--Z--Z--Z--Z--Z--Z-Z-Z-Z-Z-Z-Z-Z-Z-Z-Z-Z-Z-Z-Z-Z-Z-Z-Z-Z-Z-Z-Z-Z-Z-Z-Z-Z-Z-i-i-i-i-i-i-i-i-i-i-i-i-i-i-i-i-i-i-i-i-i-i-i-i-i-i-i-i-i-i-i-i-i-i-i-i-i-i-i-i-i-i-i-i-i-i-i-i-i-i-i-i-i-i-i-i-i-i-i-i-i-i-i-i-i-i-i-i-i-i-i-i-i-i-i-i-i-i-i-i-i-i-i-i-i-i-i-i-i-i-i-i-i-i-i-i-i-i-i-i-i-i-i-i-i-i-i-i-i-i-i-i-i--i--i--i--i--i--i--i--i--i--i--i--i--i--i--i--i--i--i--i--i--i--i--i--i--i--i--i--i--i--i--i--i--i--i--i--i--i--i--i--i--i--i--i--i--i--i--i--i--i--i--i--i--i--i--i--i--i--i--i--i--i--i--i--i--i--i--i--i--i--i--i--i--i--i--i--i--i--i--i--i--i--i--i--i--i--i--i--i--i--i--i--i--i--i--i--i--i--i--i--i--i--i--i--i--i--i--i--i--i--i--i--i--i--i--i--i--i--i--i--i--i--i--i--i--i--i--i--i--i--i--i--i--i--i--i--i--i--i--i--i--i--i--i--i--i--i--i--i--i--i--i--i--i--i--i--i--i--i--i--i--i--i--i--i--i--i--i--i--i--i--i--i--i--i--i--i--i--i--i--i--i--i--i--i--i--i--i--i--i--i-i-i-i-i-i-i-i-i-i-i-i-i-i-i-i-i-i-i-i-i-i-i-i-i-i-i-i-i-i-i-i-i-i-i-i-i-i-i-i-i-i-i-i-i-i-i-i-i-i-i-i-i-i-i-i-i-i-i-i-i-i-i-i-i-i-i-i-i-i-i-i-i-i-i-i-i-i-i-i-i-i-i-i-i-i-i-i-i-i-i-i-i-i-i-i-i-i-i-i-i-i-i-i-i-i-i-i-i-i-i-i-i-i-i-i-i-i--i--i--i--i--i--i--i--i--i--i--i--i--i--i--i--i--i--i--i--i--i--i--i--i--i--i--i--i--i--i--i--i--i--i--i--i--i--i--i--i--i--i--i--i--i--i--i--i--i--i--i--i--i--i--i--i--i--i--i--i--i--i--i--i--i--i--i--i--i--i--i--i--i--i--i--i--i--i--i--i--i--i--i--i--i--i--i--i--i--i--i--i--i--i--i--i--i--i--i--i--i--i--i--i--i--i--i--i--i--i--i--i--i--i--i--i--i--i--i--i--i--i--i--i--i--i--i--i--i--i--i--i--i--i--i--i--i--i--i--i--i--i--i--i--i--i--i--i--i--i--i--i--i--i--i--i--i--i--i--i--i--i--i--i--i--i--i--i--i--i--i--i--i--i--i--i--i--i--i--i--i--i--i--i--i--i--i--i--i--i--i--i--i--i--i--i--i--i--i--i--i--i--i--i--i--i--i--i--i--i--i--i--i--i--i--i-i-i-i-i-i-i-i-i-i-i-i-i-i-i-i-i-i-i-i-i-i-i-i-i-i-i-i-i-i-i-i-i-i-i-i-i-i-i-i-i-i-i-i-i-i-i-i-i-i-i-i-i-i-i-i-i-i-i-i-i-i-i-i-i-i-i-i-i-i-i-i-i-i-i-i-i-i-i-i-i-i-i-i-i-i-i-i--i--i--i--i--i--i--i--i--i--i--i--i--i--i--i--i--i--i--i--i--i--i--i--i--i--i--i--i--i--i--i--i--i--i--i--i--i--i--i--i--i--i--i--i--i--i--i--i--i--i--i--i--i--i--i--i--i--i--i--i--i--i--i--i--i--i--i--i--i--i--i--i--i--i--i--i--i--i--i--i--i--i--i--i--i--i--i--i--i--i--i--i--i--i--i--i--i--i--i--i--i--i--i--i--i--i<-i<-i<-i<-i<-i<-i<-i<-i<-i<-i<-i<-i<-i<-i<-i<-i<-i<-i<-i<-i<-i<-i<-i<-i<-i<-i<-i<-i<-i<-i<-i<-i<-i<-i<-i<-i<-i<-i--i--i--i--i--i--i--i--i--i--i--i--i--i--i--i--i--i--i--i--i--i--i--i--i--i--i--i--i--i--i--i--i--i--i--i--i--i--i--i--i--i--i--i--i--i--i--i--i--i--i--i--i--i--i--i--i--i--i--i--i--i--i--i--i--i--i--i--i--i--i--i--i--i--i--i--i--i--i--i--i--i--i--i--i--i--i--i--i--i--i--i--i--i-i-i-i-i-i-i-i-i-i-i-i-i-i-i-i-i-i-i-i-i-i-i-i-i-i-i-i-i-i-i-i-i-i-i-i-i-i-i-i-i-i-i-i-i-i-i-i-i-i-i-i-i-i-i--i--i--i--i--i--i--i--i--i--i--i--i--i--i--i--i--i--i--i--i--i--i--i--i--i--i--i--i--i--i--i--i--i--i--i--i--i--i--i--i--i--i--i--i--i--i--i--i--i--i--i--i--i--i--i--i--i--i--i--i--i--i--i--i--i--i--i--i--i--i--i--i--i--i--i--i--i--i--i--i--i--i--i--i--i--i--i--i--i--i--i--i--i--i--i--i--i--i--i--i--i--i--i--i--i--i--i--i--i--i--i--i--i--i--i--i--i--i<-i<-i<-i<-i<-i<-i<-i<-i<-i<-i<-i<-i<-i<-i<-i<-i<-i<-i<-i<-i<-i<-i<-i<-i<-i<-i<-i<-i<-i<-i<-i<-i<-i<-i<-i<-i<-i<-i<-i<-i<-i<-i<-i<-i<-i<-i<-i<-i<-i<-i<-i<-i<-i<-i<-i<-i<-i<-i<-i<-i<-i<-i<-i<-i<-i<-i<-i<-i<-i<-i<-i<-i--i--i--i--i--i--i--i--i--i--i--i--i--i--i--i--i--i--i--i--i--i--i--i--i--i--i--i--i--i--i--i--i--i--i--i--i--i--i--i--i--i--i--i--i--i--i--i--i--i--i--i--i--i--i--i--i--i--i--i--i--i--i--i--i--i--i--i--i--i--i--i--i--i--i--i--i--i--i--i--i--i--i--i--i--i--i--i--i--i--i--i--i--i--i--i--i--i--i--i--i--i--i--i--i--i--i--i--i--i--i--i--i--i--i--i--i--i--i--i--i--i--i--i--i--i--i--i--i--i--i--i--i--i--i--i--i--i--i--i--i--i--i--i--i--i--i--i--i--i--i--i--i--i--i--i--i--i--i--i--i--i--i--i--i--i--i--i--i--i--i--i--i--i--i--i--i--i--i--i--i--i--i--i--i--i--i--i--i--i--i--i--i--i--i--i--i--i--i--i--i--i--i--i--i--i--i--i--i--i--i--i--i--i--i--i--i--i--i--i--i--i--i--i--i--i--i--i--i--i--i--i--i--i--i--i<-i<-i<-i<-i<-i<-i<-i<-i<-i<-i<-i<-i<-i<-i<-i<-i<-i<-i<-i<-i<-i<-i<-i<-i<-i<-i<-i<-i<-i<-i<-i<-i<-i<-i<-i<-i<-i<-i<-i<-i<-i<-i<-i<-i<-i<-i<-i<-i<-i<-i<-i<-i<-i<-i<-i<-i<-i<-i<-i<-i<-i<-i<-i<-i<-i<-i<-i<-i<-i<-i<-i<-i<-i<-i<-i<-i<-i<-i<-i<-i<-i<-i<-i<-i<-i<-i<-i<-i<-i<-i<-i<-i<-i<-i<-i<-i<-i<-i--i--i--i--i--i--i--i--i--i--i--i--i--i--i--i--i--i--i--i--i--i--i--i--i--i--i--i--i--i--i--i--i--i--i--i--i--i--i--i--i--i--i--i--i--i--i--i--i--i--i--i--i--i--i--i--i--i--i--i--i--i--i--i--i--i--i--i--i--i--i--i--i--i--i--i--i--i--i--i--i--i--i--i--i--i--i--i--i--i--i--i--i--i--i--i--i--i--i--i--i--i--i--i--i--i--i--i--i--i--i--i--i--i--i--i--i--i--i--i--i--i--i--i--i--i--i--i--i--i--i--i--i--i--i--i--i--i--i--i--i--i--i--i--i--i--i--i--i--i--i--i--i--i--i--i--i--i--i--i--i--i--i--i--i--i--i--i--i--i--i--i--i--i--i--i--i--i--i--i--i--i--i--i--i--i--i--i--i--i--i--i--i--i--i--i--i--i--i--i--i--i--i--i--i--i--i--i--i--i--i<-i<-i<-i<-i<-i<-i<-i<-i<-i<-i<-i<-i<-i<-i<-i<-i<-i<-i<-i<-i<-i<-i<-i<-i<-i<-i<-i<-i<-i<-i<-i<-i<-i<-i<-i<-i<-i<-i<-i<-i<-i<-i<-i<-i<-i<-i<-i<-i<-i<-i<-i<-i<-i<-i<-i<-i<-i<-i<-i<-i<-i<-i<-i<-i<-i<-i<-i<-i<-i<-i<-i<-i<-i<-i<-i<-i<-i<-i<-i<-i<-i<-i<-i<-i<-i<-i<-i<-i<-i<-i<-i<-i<-i<-i<-i<-i<-i<-i<-i<-i<-i<-i<-i<-i<-i<-i<-i<-i<-i<-i<-i<-i<-i<-i<-i<-i<-i<-i<-i<-i<-i<-i--i--i--i--i--i--i--i--i--i--i--i--i--i--i--i--i--i--i--i--i--i--i--i--i--i--i--i--i--i--i--i--i--i--i--i--i--i--i--i--i--i--i--i--i--i--i--i--i--i--i--i--i--i--i--i--i--i--i--i--i--i--i--i--i--i--i--i--i--i--i--i--i--i--i--i--i--i--i--i--i--i--i--i--i--i--i--i--i--i--i--i--i--i--i--i--i--i--i--i--i--i--i--i--i--i--i--i--i--i--i--i--i--i--i--i--i--i--i--i--i--i--i--i--i--i--i--i--i--i--i--i--i--i--i--i--i--i--i--i--i--i--i--i--i--i--i--i--i--i--i--i--i--i--i--i--i--i--i--i--i--i--i--i--i--i--i--i--i--i--i--i--i--i--i--i--i--i--i--i--i--i--i--i--i--i<-i<-i<-i<-i<-i<-i<-i<-i<-i<-i<-i<-i<-i<-i<-i<-i<-i<-i<-i<-i<-i<-i<-i<-i<-i<-i<-i<-i<-i<-i<-i<-i<-i<-i<-i<-i<-i<-i<-i<-i<-i<-i<-i<-i<-i<-i<-i<-i<-i<-i<-i<-i<-i<-i<-i<-i<-i<-i<-i<-i<-i<-i<-i<-i<-i<-i<-i<-i<-i<-i<-i<-i<-i<-i<-i<-i<-i<-i<-i<-i<-i<-i<-i<-i<-i<-i<-i<-i<-i<-i<-i<-i<-i<-i<-i<-i<-i<-i<-i<-i<-i<-i<-i<-i<-i<-i<-i<-i<-i<-i<-i<-i<-i<-i<-i<-i<-i<-i<-i<-i<-i<-i<-i<-i<-i<-i<-i<-i<-i<-i<-i<-i<-i<-i<-i<-i<-i<-i<-i<-i<-i<-i<-i<-i<-i<-i<-i<-i--i--i--i--i--i--i--i--i--i--i--i--i--i--i--i--i--i--i--i--i--i--i--i--i--i--i--i--i--i--i--i--i--i--i--i--i--i--i--i--i--i--i--i--i--i--i--i--i--i--i--i--i--i--i--i--i--i--i--i--i--i--i--i--i--i--i--i--i--i--i--i--i--i--i--i--i--i--i--i--i--i--i--i--i--i--i--i--i--i--i--i--i--i--i--i--i--i--i--i--i--i--i--i--i--i--i--i--i--i--i--i--i--i--i--i--i--i--i--i--i--i--i--i--i--i--i--i--i--i--i--i--i--i--i--i--i--i--i--i--i--i--i--i--i--i--i--i--i--i--i--i--i--i--i--i--i--i--i<-i<-i<-i<-i<-i<-i<-i<-i<-i<-i<-i<-i<-i<-i<-i<-i<-i<-i<-i<-i<-i<-i<-i<-i<-i<-i<-i<-i<-i<-i<-i<-i<-i<-i<-i<-i<-i<-i<-i<-i<-i<-i<-i<-i<-i<-i<-i<-i<-i<-i<-i<-i<-i<-i<-i<-i<-i<-i<-i<-i<-i<-i<-i<-i<-i<-i<-i<-i<-i<-i<-i<-i<-i<-i<-i<-i<-i<-i<-i<-i<-i<-i<-i<-i<-i<-i<-i<-i<-i<-i<-i<-i<-i<-i<-i<-i<-i<-i<-i<-i<-i<-i<-i<-i<-i<-i<-i<-i<-i<-i<-i<-i<-i<-i<-i<-i<-i<-i<-i<-i<-i<-i<-i<-i<-i<-i<-i<-i<-i<-i<-i<-i<-i<-i<-i<-i<-i<-i<-i<-i<-i<-i<-i<-i<-i<-i<-i<-i<-i<-i<-i<-i<-i<-i<-i<-i<-i<-i<-i<-i<-i<-i<-i<-i<-i<-i<-i<-i<-i<-i<-i<-i<-i<-i<-i<-i--i--i--i--i--i--i--i--i--i--i--i--i--i--i--i--i--i--i--i--i--i--i--i--i--i--i--i--i--i--i--i--i--i--i--i--i--i--i--i--i--i--i--i--i--i--i--i--i--i--i--i--i--i--i--i--i--i--i--i--i--i--i--i--i--i--i--i--i--i--i--i--i--i--i--i--i--i--i--i--i--i--i--i--i--i--i--i--i--i--i--i--i--i--i--i--i--i--i--i--i--i--i--i--i--i--i--i--i--i--i--i--i--i--i--i--i--i--i--i--i--i--i--i--i<-i<-i<-i<-i<-i<-i<-i<-i<-i<-i<-i<-i<-i<-i<-i<-i<-i<-i<-i<-i<-i<-i<-i<-i<-i<-i<-i<-i<-i<-i<-i<-i<-i<-i<-i<-i<-i<-i<-i<-i<-i<-i<-i<-i<-i<-i<-i<-i<-i<-i<-i<-i<-i<-i<-i<-i<-i<-i<-i<-i<-i<-i<-i<-i<-i<-i<-i<-i<-i<-i<-i<-i<-i<-i<-i<-i<-i<-i<-i<-i<-i<-i<-i<-i<-i<-i<-i<-i<-i<-i<-i<-i<<i<<i<<i<<i<<i<<i<<i<<i<<i<<i<<i<<i<<i<<i<<i<<i<<i<<i<<i<<i<<i<<i<<i<<i<<i<<i<<i<<i<<i<<i<<i<<i<-i<-i<-i<-i<-i<-i<-i<-i<-i<-i<-i<-i<-i<-i<-i<-i<-i<-i<-i<-i<-i<-i<-i<-i<-i<-i<-i<-i<-i<-i<-i<-i<-i<-i<-i<-i<-i<-i<-i<-i<-i<-i<-i<-i<-i<-i<-i<-i<-i<-i<-i<-i<-i<-i<-i<-i<-i<-i<-i<-i<-i<-i<-i<-i<-i<-i<-i<-i<-i<-i<-i<-i<-i<-i<-i<-i<-i<-i<-i<-i<-i<-i<-i<-i<-i<-i<-i<-i<-i<-i<-i<-i--i--i--i--i--i--i--i--i--i--i--i--i--i--i--i--i--i--i--i--i--i--i--i--i--i--i--i--i--i--i--i--i--i--i--i--i--i--i--i--i--i--i--i--i--i--i--i--i--i--i--i--i--i--i--i--i--i--i--i--i--i--i--i--i--i--i--i--i--i--i<-i<-i<-i<-i<-i<-i<-i<-i<-i<-i<-i<-i<-i<-i<-i<-i<-i<-i<-i<-i<-i<-i<-i<-i<-i<-i<-i<-i<-i<-i<-i<-i<-i<-i<-i<-i<-i<-i<-i<-i<-i<-i<-i<-i<-i<-i<-i<-i<-i<-i<-i<-i<-i<-i<-i<-i<-i<-i<-i<-i<-i<-i<-i<-i<-i<-i<-i<-i<-i<-i<-i<-i<-i<-i<-i<-i<-i<-i<-i<-i<-i<-x<-x<-x<-x<-x<-x<-x<-x<-x<-x<-x<-x<-x<-x<-x<-x<-x<-x<-x<-x<-x<-x<-x<-x<-x<-x<-x<-x<-x<-x<-x<-x<-x<-x<<x<<x<<x<<x<<x<<x<<x<<x<<x<<x<<x<<x<<x<<x<<x<<x<<x<<x<<x<<x<<x<<x<<x<<x<<x<<x<<x<<x<<x<<x<<x<<x<<x<<x<<x<<x<<x<<x<<x<<x<<x<<x<<x<<x<<x<<x<<x<<x<<x<<x<<x<<x<<x<<x<-x<-x<-x<-x<-x<-x<-x<-x<-x<-x<-x<-x<-x<-x<-x<-x<-x<-x<-x<-x<-x<-x<-x<-x<-x<-x<-x<-x<-x<-x<-x<-x<-x<-x<-i<-i<-i<-i<-i<-i<-i<-i<-i<-i<-i<-i<-i<-i<-i<-i<-i<-i<-i<-i<-i<-i<-i<-i<-i<-i<-i<-i<-i<-i<-i<-i<-i<-i<-i<-i<-i<-i<-i<-i<-i<-i<-i<-i<-i<-i<-i<-i<-i<-i<-i<-x<-x<-x<-x<-x<-x<-x<-x<-x<-x<-x<-x<-x<-x<-x<-x<-x<-x<-x<-x<-x<-x<-x<-x<-x<-x<-x<-x<-x<-x<-x<-x<-x<-x<-x<-x<-x<-x<-x<-x<-x<-x<-x<-x<-x<-x<-x<-x<-x<-x<-x<-x<-x<-x<-x<-x<-x<-x<-x<-x<-x<-x<-x<-x<-x<-x<-x<-x<-x<-x<-x<-x<-x<-x<-x<-x<-x<-x<-x<-x<-x<-x<-x<-x<-x<-x<-x<-x<-x<-x<-x<-x<-x<-x<-x<-x<-x<-x<-x<-x<-x<-x<-x<-x<-x<-x<-x<-x<-x<-x<-x<-x<-x<-x<-x<-x<-x<-x<-x<-x<-x<-x<-x<-x<-x<-x<-x<-x<-x<-x<-x<-x<-x<-x<-x<-x<-x<-x<-x<-x<-x<-x<-x<-x<-x<-x<-x<-x<-x<-x<-x<-x<-x<-x<-x<-x<-x<-x<-x<-x<-x<-x<-x<-x<-x<-x<-x<-x<-x<-x<-x<-x<-x<-x<<x<<x<<x<<x<<x<<x<<x<<x<<x<<x<<x<<x<<x<<x<<x<<x<<x<<x<<x<<x<<x<<x<<x<<x<<xK<xK<xK<xK<xK<xK<xK<xK<xK<xK<xK<xK<xK<xK<xK<xK<xK<xK<x<<x<<x<<x<<x<<x<<x<<x<<x<<x<<x<<x<<x<<x<<x<<x<<x<<x<<x<<x<<x<<x<<x<<x<<x<<x<-x<-x<-x<-x<-x<-x<-x<-x<-x<-x<-x<-x<-x<-x<-x<-x<-x<-x<-x<-x<-x<-x<-x<-x<-x<-x<-x<-x<-x<-x<-x<-x<-x<-x<-x<-x<-x<-x<-x<-x<-x<-x<-x<-x<-x<-x<-x<-x<-x<-x<-x<-x<-x<-x<-x<-x<-x<-x<-x<-x<-x<-x<-x<-x<-x<-x<-x<-x<-x<-x<-x<-x<-x<-x<-x<-x<-x<-x<-x<-x<-x<-x<-x<-x<-x<-x<-x<-x<-x<-x<-x<-x<-x<-x<-x<-x<-x<-x<-x<-x<-x<-x<-x<-x<-x<-x<-x<-x<-x<-x<-x<-x<-x<-x<-x<-x<-x<-x<-x<-x<-x<-x<-x<-x<-x<-x<-x<-x<-x<-x<-x<-x<-x<-x<-x<-x<-x<-x<-x<-x<-x<-x<-x<-x<-x<-x<-x<-x<-x<-x<-x<-x<-x<-x<-x<-x<-x<-x<-x<-x<-x<-x<-x<-x<-x<-x<-x<-x<-x<-x<-x<-x<-x<-x<-x<-x<-x<-x<-x<-x<-x<-x<-x<-x<-x<-x<-x<-x<-x<-x<-x<-x<-x<-x<-x<-x<-x<-x<-x<-x<-x<-x<-x<-x<-x<-x<-x<-x<-x<-x<-x<-x<-x<-x<-x<-x<-x<-x<-x<-x<-x<-x<-x<-x<-x<-x<-x<-x<-x<-x<-x<-x<-x<-x<-x<-x<-x<-x<-x<-x<-x<-x<-x<-x<-x<<x<<x<<x<<x<<x<<x<<x<<x<<x<<x<<x<<x<<x<<xK<xK<xK<xK<xK<xK<xK<xK<xK<xK<xK<xK<xK<xK<xK<xK<xK<xK<xK<xK<xK<xK<xK<xK<xK<xK<xK<xK<xK<xK<xK<xK<xK<xK<xK<xK<xK<xK<xK<xK<xK<xK<xK<xK<xK<xK<xK<xK<xK<xK<xK<xK<xK<xK<x<<x<<x<<x<<x<<x<<x<<x<<x<<x<<x<<x<<x<<x<<x<-x<-x<-x<-x<-x<-x<-x<-x<-x<-x<-x<-x<-x<-x<-x<-x<-x<-x<-x<-x<-x<-x<-x<-x<-x<-x<-x<-x<-x<-x<-x<-x<-x<-x<-x<-x<-x<-x<-x<-x<-x<-x<-x<-x<-x<-x<-x<-x<-x<-x<-x<-x<-x<-x<-x<-x<-x<-x<-x<-x<-x<-x<-x<-x<-x<-x<-x<-x<-x<-x<-x<-x<-x<-x<-x<-x<-x<-x<-x<-x<-x<-x<-x<-x<-x<-x<-x<-x<-x<-x<-x<-x<-x<-x<-x<-x<-x<-x<-x<-x<-x<-x<-x<-x<-x<-x<-x<-x<-x<-x<-x<-x<-x<-x<-x<-x<-x<-x<-x<-x<-x<-x<-x<-x<-x<-x<-x<-x<-x<-x<-x<-x<-x<-x<-x<-x<-x<-x<-x<-x<-x<-x<-x<-x<-x<-x<-x<-x<-x<-x<-x<-x<-x<-x<-x<-x<-x<-x<-x<-x<-x<-x<-x<-x<-x<-x<-x<-x<-x<-x<-x<-x<-x<-x<-x<-x<-x<-x<-x<-x<-x<-x<-x<-x<-x<-x<-x<-x<-x<-x<-x<-x<-x<-x<-x<-x<-x<-x<-x<-x<-x<-x<-x<-x<-x<-x<-x<-x<-x<-x<-x<-x<-x<-x<-x<-x<-x<-x<-x<-x<-x<-x<-x<-x<-x<-x<-x<-x<-x<-x<-x<-x<<x<<x<<x<<x<<x<<x<<x<<x<<xK<xK<xK<xK<xK<xK<xK<xK<xK<xK<xK<xK<xK<xK<xK<xK<xK<xK<xK<xK<xK<xK<xK<xK<xK<xK<xK<xK<xK<xK<xK<xK<xK<xK<xK<xK<xK<xK<xK<xK<xK<xK<xK<xK<xK<xK<xK<xK<xK<xK<xK<xK<xK<xK<xK<xK<xK<xK<xK<xK<xK<xK<xK<xK<xK<xK<xK<xK<xK<xK<xK<xK<xK<xK<xK<xK<x<<x<<x<<x<<x<<x<<x<<x<<x<<x<-x<-x<-x<-x<-x<-x<-x<-x<-x<-x<-x<-x<-x<-x<-x<-x<-x<-x<-x<-x<-x<-x<-x<-x<-x<-x<-x<-x<-x<-x<-x<-x<-x<-x<-x<-x<-x<-x<-x<-x<-x<-x<-x<-x<-x<-x<-x<-x<-x<-x<-x<-x<-x<-x<-x<-x<-x<-x<-x<-x<-x<-x<-x<-x<-x<-x<-x<-x<-x<-x<-x<-x<-x<-x<-x<-x<-x<-x<-x<-x<-x<-x<-x<-x<-x<-x<-x<-x<-x<-x<-x<-x<-x<-x<-x<-x<-x<-x<-x<-x<-x<-x<-x<-x<-x<-x<-x<-x<-x<-x<-x<-x<-x<-x<-x<-x<-x<-x<-x<-x<-x<-x<-x<-x<-x<-x<-x<-x<-x<-x<-x<-x<-x<-x<-x<-x<-x<-x<-x<-x<-x<-x<-x<-x<-x<-x<-x<-x<-x<-x<-x<-x<-x<-x<-x<-x<-x<-x<-x<-x<-x<-x<-x<-x<-x<-x<-x<-x<-x<-x<-x<-x<-x<-x<-x<-x<-x<-x<-x<-x<-x<-x<-x<-x<-x<-x<-x<-x<-x<-x<-x<-x<-x<-x<-x<-x<-x<-x<-x<-x<-x<-x<-x<-x<-x<-x<-x<-x<-x<-x<-x<-x<-x<-x<-x<-x<-x<-x<-x<-x<<x<<x<<x<<x<<xK<xK<xK<xK<xK<xK<xK<xK<xK<xK<xK<xK<xK<xK<xK<xK<xK<xK<xK<xK<xK<xK<xK<xK<xK<xK<xK<xK<xK<xK<xK<xK<xK<xK<xK<xK<xK<xK<xK<xK<xK<xK<xK<xK<xK<xK<xK<xK<xK<xK<xK<xK<xK<xK<xK<xK<xK<xK<xK<xK<xK<xK<xK<xK<xK<xK<xK<xK<xK<xK<xK<xK<xK<xK<xK<xK<xK<xK<xK<xK<xK<xK<xK<xK<xK<xK<xK<xK<xK<xK<xK<xK<xK<xK<xK<xK<x<<x<<x<<x<<x<<x<-x<-x<-x<-x<-x<-x<-x<-x<-x<-x<-x<-x<-x<-x<-x<-x<-x<-x<-x<-x<-x<-x<-x<-x<-x<-x<-x<-x<-x<-x<-x<-x<-x<-x<-x<-x<-x<-x<-x<-x<-x<-x<-x<-x<-x<-x<-x<-x<-x<-x<-x<-x<-x<-x<-x<-x<-x<-x<-x<-x<-x<-x<-x<-x<-x<-x<-x<-x<-x<-x<-x<-x<-x<-x<-x<-x<-x<-x<-x<-x<-x<-x<-x<-x<-x<-x<-x<-x<-x<-x<-x<-x<-x<-x<-x<-x<-x<-x<-x<-x<-x<-x<-x<-x<-x<-x<-x<-x<-x<-x<-x<-x<-x<-x<-x<-x<-x<-x<-x<-x<-x<-x<-x<-x<-x<-x<-x<-x<-x<-x<-x<-x<-x<-x<-x<-x<-x<-x<-x<-x<-x<-x<-x<-x<-x<-x<-x<-x<-x<-x<-x<-x<-x<-x<-x<-x<-x<-x<-x<-x<-x<-x<-x<-x<-x<-x<-x<-x<-x<-x<-x<-x<-x<-x<-x<-x<-x<-x<-x<-x<-x<-x<-x<-x<-x<-x<-x<-x<-x<-x<-x<-x<-x<-x<-x<-x<-x<-x<-x<-x<-x<-x<-x<-x<-x<-x<-x<-x<<xK<xK<xK<xK<xK<xK<xK<xK<xK<xK<xK<xK<xK<xK<xK<xK<xK<xK<xK<xK<xK<xK<xK<xK<xK<xK<xK<xK<xK<xK<xK<xK<xK<xK<xK<xK<xK<xK<xK<xK<xK<xK<xK<xK<xK<xK<xK<xK<xK<xK<xK<xK<xK<xK<xK<xK<xK<xK<xK<xK<xK<xK<xK<xK<xK<xK<xK<xK<xK<xK<xK<xK<xK<xK<xK<xK<xK<xK<xK<xK<xK<xK<xK<xK<xK<xK<xK<xK<xK<xK<xK<xK<xK<xK<xK<xK<xK<xK<xK<xK<xK<xK<xK<xK<xK<xK<xK<xK<xK<xK<xK<xK<xK<xK<xK<xK<x<<x<-x<-x<-x<-x<-x<-x<-x<-x<-x<-x<-x<-x<-x<-x<-x<-x<-x<-x<-x<-x<-x<-x<-x<-x<-x<-x<-x<-x<-x<-x<-x<-x<-x<-x<-x<-x<-x<-x<-x<-x<-x<-x<-x<-x<-x<-x<-x<-x<-x<-x<-x<-x<-x<-x<-x<-x<-x<-x<-x<-x<-x<-x<-x<-x<-x<-x<-x<-x<-x<-x<-x<-x<-x<-x<-x<-x<-x<-x<-x<-x<-x<-x<-x<-x<-x<-x<-x<-x<-x<-x<-x<-x<-x<-x<-x<-x<-x<-x<-x<-x<-x<-x<-x<-x<-x<-x<-x<-x<-x<-x<-x<-x<-x<-x<-x<-x<-x<-x<-x<-x<-x<-x<-x<-x<-x<-x<-x<-x<-x<-x<-x<-x<-x<-x<-x<-x<-x<-x<-x<-x<-x<-x<-x<-x<-x<-x<-x<-x<-x<-x<-x<-x<-x<-x<-x<-x<-x<-x<-x<-x<-x<-x<-x<-x<-x<-x<-x<-x<-x<-x<-x<-x<-x<-x<-x<-x<-x<-x<-x<-x<-x<-x<-x<-x<-x<-x<-x<-x<-x<-x<-x<-x<-xK-xK-xK-xK-xK<xK<xK<xK<xK<xK<xK<xK<xK<xK<xK<xK<xK<xK<xK<xK<xK<xK<xK<xK<xK<xK<xK<xK<xK<xK<xK<xK<xK<xK<xK<xK<xK<xK<xK<xK<xK<xK<xK<xK<xK<xK<xK<xK<xK<xK<xK<xK<xK<xK<xK<xK<xK<xK<xK<xK<xK<xK<xK<xK<xK<xK<xK<xK<xK<xK<xK<xK<xK<xK<xK<xK<xK<xK<xK<xK<xK<xK<xK<xK<xK<xK<xK<xK<xK<xK<xK<xK<xK<xK<xK<xK<xK<xK<xK<xK<xK<xK<xK<xK<xK<xK<xK<xK<xK<xK<xK<xK<xK<xK<xK<xK<xK<xK<xK<xK<xK<xK<xK<xK<xK<xK<xK<xK<xK<xK<xK<xK<xK-xK-xK-xK-x<-x<-x<-x<-x<-x<-x<-x<-x<-x<-x<-x<-x<-x<-x<-x<-x<-x<-x<-x<-x<-x<-x<-x<-x<-x<-x<-x<-x<-x<-x<-x<-x<-x<-x<-x<-x<-x<-x<-x<-x<-x<-x<-x<-x<-x<-x<-x<-x<-x<-x<-x<-x<-x<-x<-x<-x<-x<-x<-x<-x<-x<-x<-x<-x<-x<-x<-x<-x<-x<-x<-x<-x<-x<-x<-x<-x<-x<-x<-x<-x<-x<-x<-x<-x<-x<-x<-x<-x<-x<-x<-x<-x<-x<-x<-x<-x<-x<-x<-x<-x<-x<-x<-x<-x<-x<-x<-x<-x<-x<-x<-x<-x<-x<-x<-x<-x<-x<-x<-x<-x<-x<-x<-x<-x<-x<-x<-x<-x<-x<-x<-x<-x<-x<-x<-x<-x<-x<-x<-x<-x<-x<-x<-x<-x<-x<-x<-x<-x<-x<-x<-x<-x<-x<-x<-x<-x<-x<-x<-x<-x<-x<-x<-x<-x<-x<-x<-x<-x<-x<-x<-x<-x<-xK-xK-xK-xK-xK-xK-xK-xK-xK-xK<xK<xK<xK<xK<xK<xK<xK<xK<xK<xK<xK<xK<xK<xK<xK<xK<xK<xK<xK<xK<xK<xK<xK<xK<xK<xK<xK<xK<xK<xK<xK<xK<xK<xK<xK<xK<xK<xK<xK<xK<xK<xK<xK<xK<xK<xK<xK<xK<xK<xK<xK<xK<xK<xK<xK<xK<xK<xK<xK<xK<xK<xK<xK<xK<xK<xK<xK<xK<xK<xK<xK<xK<xK<xK<xK<xK<xK<xK<xK<xK<xK<xK<xK<xK<xK<xK<xK<xK<xK<xK<xK<xK<xK<xK<xK<xK<xK<xK<xK<xK<xK<xK<xK<xK<xK<xK<xK<xK<xK<xK<xK<xK<xK<xK<xK<xK<xK<xK<xK<xK<xK<xK<xK<xK<xK<xK<xK<xK<xK<xK<xK<xK<xK<xK<xK<xK<xK<xK<xK<xK-xK-xK-xK-xK-xK-xK-xK-xK-x<-x<-x<-x<-x<-x<-x<-x<-x<-x<-x<-x<-x<-x<-x<-x<-x<-x<-x<-x<-x<-x<-x<-x<-x<-x<-x<-x<-x<-x<-x<-x<-x<-x<-x<-x<-x<-x<-x<-x<-x<-x<-x<-x<-x<-x<-x<-x<-x<-x<-x<-x<-x<-x<-x<-x<-x<-x<-x<-x<-x<-x<-x<-x<-x<-x<-x<-x<-x<-x<-x<-x<-x<-x<-x<-x<-x<-x<-x<-x<-x<-x<-x<-x<-x<-x<-x<-x<-x<-x<-x<-x<-x<-x<-x<-x<-x<-x<-x<-x<-x<-x<-x<-x<-x<-x<-x<-x<-x<-x<-x<-x<-x<-x<-x<-x<-x<-x<-x<-x<-x<-x<-x<-x<-x<-x<-x<-x<-x<-x<-x<-x<-x<-x<-x<-x<-x<-x<-x<-x<-x<-x<-x<-x<-x<-x<-x<-x<-x<-xK-xK-xK-xK-xK-xK-xK-xK-xK-xK-xK-xK-xK-xK-xK-xK-xK<xK<xK<xK<xK<xK<xK<xK<xK<xK<xK<xK<xK<xK<xK<xK<xK<xK<xK<xK<xK<xK<xK<xK<xK<xK<xK<xK<xK<xK<xK<xK<xK<xK<xK<xK<xK<xK<xK<xK<xK<xK<xK<xK<xK<xK<xK<xK<xK<xK<xK<xK<xK<xK<xK<xK<xK<xK<xK<xK<xK<xK<xK<xK<xK<xK<xK<xK<xK<xK<xK<xK<xK<xK<xK<xK<xK<xK<xK<xK<xK<xK<xK<xK<xK<xK<xK<xK<xK<xK<xK<xK<xK<xK<xK<xK<xK<xK<xK<xK<xK<xK<xK<xK<xK<xK<xK<xK<xK<xK<xK<xK<xK<xK<xK<xK<xK<xK<xK<xK<xK<xK<xK<xK<xK<xK<xK<xK<xK<xK<xK<xK<xK<xK<xK<xK<xK<xK<xK<xK<xK<xK<xK<xK<xK<xK<xK<xK<xK<xK<xK<xK<xK-xK-xK-xK-xK-xK-xK-xK-xK-xK-xK-xK-xK-xK-xK-xK-x<-x<-x<-x<-x<-x<-x<-x<-x<-x<-x<-x<-x<-x<-x<-x<-x<-x<-x<-x<-x<-x<-x<-x<-x<-x<-x<-x<-x<-x<-x<-x<-x<-x<-x<-x<-x<-x<-x<-x<-x<-x<-x<-x<-x<-x<-x<-x<-x<-x<-x<-x<-x<-x<-x<-x<-x<-x<-x<-x<-x<-x<-x<-x<-x<-x<-x<-x<-x<-x<-x<-x<-x<-x<-x<-x<-x<-x<-x<-x<-x<-x<-x<-x<-x<-x<-x<-x<-x<-x<-x<-x<-x<-x<-x<-x<-x<-x<-x<-x<-x<-x<-x<-x<-x<-x<-x<-x<-x<-x<-x<-x<-x<-x<-x<-x<-x<-x<-x<-xK-xK-xK-xK-xK-xK-xK-xK-xK-xK-xK-xK-xK-xK-xK-xK-xK-xK-xK-xK-xK-xK-xK-xK-xK-xK-xK-xK<xK<xK<xK<xK<xK<xK<xK<xK<xK<xK<xK<xK<xK<xK<xK<xK<xK<xK<xK<xK<xK<xK<xK<xK<xK<xK<xK<xK<xK<xK<xK<xK<xK<xK<xK<xK<xK<xK<xK<xK<xK<xK<xK<xK<xK<xK<xK<xK<xK<xK<xK<xK<xK<xK<xK<xK<xK<xK<xK<xK<xK<xK<xK<xK<xK<xK<xK<xK<xK<xK<xK<xK<xK<xK<xZ<xZ<xZ<xZ<xZ<xZ<xZ<xZ<xZ<xZ<xZ<xZ<xZ<xZ<xK<xK<xK<xK<xK<xK<xK<xK<xK<xK<xK<xK<xK<xK<xK<xK<xK<xK<xK<xK<xK<xK<xK<xK<xK<xK<xK<xK<xK<xK<xK<xK<xK<xK<xK<xK<xK<xK<xK<xK<xK<xK<xK<xK<xK<xK<xK<xK<xK<xK<xK<xK<xK<xK<xK<xK<xK<xK<xK<xK<xK<xK<xK<xK<xK<xK<xK<xK<xK<xK<xK<xK<xK<xK<xK<xK-xK-xK-xK-xK-xK-xK-xK-xK-xK-xK-xK-xK-xK-xK-xK-xK-xK-xK-xK-xK-xK-xK-xK-xK-xK-xK-x<-x<-x<-x<-x<-x<-x<-x<-x<-x<-x<-x<-x<-x<-x<-x<-x<-x<-x<-x<-x<-x<-x<-x<-x<-x<-x<-x<-x<-x<-x<-x<-x<-x<-x<-x<-x<-x<-x<-x<-x<-x<-x<-x<-x<-x<-x<-x<-x<-x<-x<-x<-x<-x<-x<-x<-x<-x<-x<-x<-x<-x<-x<-x<-x<-x<-x<-x<-x<-x<-x<-x<-xK-xK-xK-xK-xK-xK-xK-xK-xK-xK-xK-xK-xK-xK-xK-xK-xK-xK-xK-xK-xK-xK-xK-xK-xK-xK-xK-xK-xK-xK-xK-xK-xK-xK-xK-xK-xK-xK-xK-xK-xK-xK-xK-xK-xK-xK-xK-xK-xK-xK-xK<xK<xK<xK<xK<xK<xK<xK<xK<xK<xK<xK<xK<xK<xK<xK<xK<xK<xK<xK<xK<xK<xK<xK<xK<xK<xK<xK<xK<xK<xK<xK<xK<xK<xK<xK<xK<xK<xK<xK<xK<xK<xK<xK<xK<xK<xK<xK<xK<xK<xK<xK<xK<xK<xK<xK<xK<xK<xK<xK<xK<xK<xK<xK<xK<xK<xZ<xZ<xZ<‡Z<‡Z<‡Z<‡Z<‡Z<‡Z<‡Z<‡Z<‡Z<‡Z<‡Z<‡Z<‡Z<‡Z<‡Z<‡Z<‡Z<‡Z<‡Z<‡Z<‡Z<‡Z<‡Z<‡Z<‡Z<‡Z<‡Z<‡Z<‡Z<‡Z<‡Z<‡Z<‡Z<‡Z<‡Z<‡Z<‡Z<‡Z<‡Z<‡Z<‡Z<‡Z<xZ<xK<xK<xK<xK<xK<xK<xK<xK<xK<xK<xK<xK<xK<xK<xK<xK<xK<xK<xK<xK<xK<xK<xK<xK<xK<xK<xK<xK<xK<xK<xK<xK<xK<xK<xK<xK<xK<xK<xK<xK<xK<xK<xK<xK<xK<xK<xK<xK<xK<xK<xK<xK<xK<xK<xK<xK<xK<xK<xK<xK<xK<xK<xK<xK<xK<xK<xK-xK-xK-xK-xK-xK-xK-xK-xK-xK-xK-xK-xK-xK-xK-xK-xK-xK-xK-xK-xK-xK-xK-xK-‡K-‡K-‡K-‡K-‡K-‡K-‡K-‡K-‡K-‡K-‡K-‡K-‡K-‡K-‡K-‡K-‡K-‡K-‡K-‡K-‡K-‡K-‡K-‡K-‡K-‡K-‡K-‡K-‡K-‡K-‡K-‡K-‡K-‡K-‡K-‡K-‡K-‡K-‡K-‡K-‡K-‡K-‡K-‡K-‡K-‡K-‡K-‡K-‡K-‡K-‡K-‡K-‡K-‡K-‡K-‡K-‡K-‡K-‡K-‡K-‡K-‡K-‡K-‡K-‡K-‡K-‡K-‡K-‡K-‡K-‡K-‡K-‡K-‡K-‡K-‡K-‡K-‡K-‡K-‡K-‡K-‡K-‡K-‡K-‡K-‡K-‡K-‡K-‡K-‡K-‡K-‡K-‡K-‡K-‡K-‡K-‡K-‡K-‡K-‡K-‡K-‡K-‡K-‡K-‡K-‡K-‡K-‡K-‡K-‡K-‡K<‡K<‡K<‡K<‡K<‡K<‡K<‡K<‡K<‡K<‡K<‡K<‡K<‡K<‡K<‡K<‡K<‡K<‡K<‡K<‡K<‡K<‡K<‡K<‡K<‡K<‡K<‡K<‡K<‡K<‡K<‡K<‡K<‡K<‡K<‡K<‡K<‡K<‡K<‡K<‡K<‡K<‡K<‡K<‡K<‡K<‡K<‡K<‡K<‡K<‡K<‡K<‡K<‡K<‡K<‡K<‡K<‡K<‡K<‡K<‡K<‡K<‡K<‡K<‡Z<‡Z<‡Z<‡Z<‡Z<‡Z<‡Z<‡Z<‡Z<‡Z<‡Z<‡Z<‡Z<‡Z<‡Z<‡Z<‡Z<‡Z<‡Z<‡Z<‡Z<‡Z<‡Z<‡Z<‡Z<‡Z<‡Z<‡Z<‡Z<‡Z<‡Z<‡Z<‡Z<‡Z<‡Z<‡Z<‡Z<‡Z<‡Z<‡Z<‡Z<‡Z<‡Z<‡Z<‡Z<‡Z<‡Z<‡Z<‡Z<‡Z<‡Z<‡Z<‡Z<‡Z<‡Z<‡Z<‡Z<‡Z<‡Z<‡Z<‡Z<‡Z<‡Z<‡Z<‡Z<‡Z<‡K<‡K<‡K<‡K<‡K<‡K<‡K<‡K<‡K<‡K<‡K<‡K<‡K<‡K<‡K<‡K<‡K<‡K<‡K<‡K<‡K<‡K<‡K<‡K<‡K<‡K<‡K<‡K<‡K<‡K<‡K<‡K<‡K<‡K<‡K<‡K<‡K<‡K<‡K<‡K<‡K<‡K<‡K<‡K<‡K<‡K<‡K<‡K<‡K<‡K<‡K<‡K<‡K<‡K<‡K<‡K<‡K<‡K<‡K<‡K<‡K<‡K<‡K<‡K<‡K-‡K-‡K-‡K-‡K-‡K-‡K-‡K-‡K-‡K-‡K-‡K-‡K-‡K-‡K-‡K-‡K-‡K-‡K-‡K-‡K-‡K-‡K-‡K-‡K-‡K-‡K-‡K-‡K-‡K-‡K-‡K-‡K-‡K-‡K-‡K-‡K-‡K-‡K-‡K-‡K-‡K-‡K-‡K-‡K-‡K-‡K-‡K-‡K-‡K-‡K-‡K-‡K-‡K-‡K-‡K-‡K-‡K-‡K-‡K-‡K-‡K-‡K-‡K-‡K-‡K-‡K-‡K-‡K-‡K-‡K-‡K-‡K-‡K-‡K-‡K-‡K-‡K-‡K-‡K-‡K-‡K-‡K-‡K-‡K-‡K-‡K-‡K-‡K-‡K-‡K-‡K-‡K-‡K-‡K-‡K-‡K-‡K-‡K-‡K-‡K-‡K-‡K-‡K-‡K-‡K-‡K-‡K-‡K-‡K-‡K-‡K-‡K-‡K-‡K-‡K-‡K-‡K<‡K<‡K<‡K<‡K<‡K<‡K<‡K<‡K<‡K<‡K<‡K<‡K<‡K<‡K<‡K<‡K<‡K<‡K<‡K<‡K<‡K<‡K<‡K<‡K<‡K<‡K<‡K<‡K<‡K<‡K<‡K<‡K<‡K<‡K<‡K<‡K<‡K<‡K<‡K<‡K<‡K<‡K<‡K<‡K<‡K<‡K<‡K<‡K<‡K<‡K<‡K<‡K<‡K<‡K<‡K<‡K<‡K<‡K<‡K<‡K<‡K<‡K<‡K<‡K<‡Z<‡Z<‡Z<‡Z<‡Z<‡Z<‡Z<‡Z<‡Z<‡Z<‡Z<‡Z<‡Z<‡Z<‡Z<‡Z<‡Z<‡Z<‡Z<‡Z<‡Z<‡Z<‡Z<‡Z<‡Z<‡Z<‡Z<‡Z<‡Z<‡Z<‡Z<‡Z<‡Z<‡ZK‡ZK‡ZK‡ZK‡ZK‡ZK‡ZK‡ZK‡ZK‡ZK‡ZK‡ZK‡ZK‡ZK‡ZK‡ZK‡Z<‡Z<‡Z<‡Z<‡Z<‡Z<‡Z<‡Z<‡Z<‡Z<‡Z<‡Z<‡Z<‡Z<‡Z<‡Z<‡Z<‡Z<‡Z<‡Z<‡Z<‡Z<‡Z<‡Z<‡Z<‡Z<‡Z<‡Z<‡Z<‡Z<‡Z<‡Z<‡Z<‡K<‡K<‡K<‡K<‡K<‡K<‡K<‡K<‡K<‡K<‡K<‡K<‡K<‡K<‡K<‡K<‡K<‡K<‡K<‡K<‡K<‡K<‡K<‡K<‡K<‡K<‡K<‡K<‡K<‡K<‡K<‡K<‡K<‡K<‡K<‡K<‡K<‡K<‡K<‡K<‡K<‡K<‡K<‡K<‡K<‡K<‡K<‡K<‡K<‡K<‡K<‡K<‡K<‡K<‡K<‡K<‡K<‡K<‡K<‡K<‡K<‡K<‡K<‡K<‡K<‡K-‡K-‡K-‡K-‡K-‡K-‡K-‡K-‡K-‡K-‡K-‡K-‡K-‡K-‡K-‡K-‡K-‡K-‡K-‡K-‡K-‡K-‡K-‡K-‡K-‡K-‡K-‡K-‡K-‡K-‡K-‡K-‡K-‡K-‡K-‡K-‡K-‡K-‡K-‡K-‡K-‡K-‡K-‡K-‡K-‡K-‡K-‡K-‡K-‡K-‡K-‡K-‡K-‡K-‡K-‡K-‡K-‡K-‡K-‡K-‡K-‡K-‡K-‡K-‡K-‡K-‡K-‡K-‡K-‡K-‡K-‡K-‡K-‡K-‡K-‡K-‡K-‡K-‡K-‡K-‡K-‡K-‡K-‡K-‡K-‡K-‡K-‡K-‡K-‡K-‡K-‡K-‡K-‡K-‡K-‡K<‡K<‡K<‡K<‡K<‡K<‡K<‡K<‡K<‡K<‡K<‡K<‡K<‡K<‡K<‡K<‡K<‡K<‡K<‡K<‡K<‡K<‡K<‡K<‡K<‡K<‡K<‡K<‡K<‡K<‡K<‡K<‡K<‡K<‡K<‡K<‡K<‡K<‡K<‡K<‡K<‡K<‡K<‡K<‡K<‡K<‡K<‡K<‡K<‡K<‡K<‡K<‡K<‡K<‡K<‡K<‡K<‡K<‡K<‡K<‡K<‡K<‡K<‡K<‡K<‡Z<‡Z<‡Z<‡Z<‡Z<‡Z<‡Z<‡Z<‡Z<‡Z<‡Z<‡Z<‡Z<‡Z<‡Z<‡Z<‡Z<‡Z<‡Z<‡Z<‡Z<‡Z<‡Z<‡Z<‡Z<‡Z<‡Z<‡Z<‡Z<‡Z<‡Z<‡Z<‡Z<‡Z<‡Z<‡ZK‡ZK‡ZK‡ZK‡ZK‡ZK‡ZK‡ZK‡ZK‡ZK‡ZK‡ZK‡ZK‡ZK‡ZK‡ZK‡ZK‡ZK‡ZK‡ZK‡ZK‡ZK‡ZK‡ZK‡ZK‡ZK‡ZK‡ZK‡ZK‡ZK‡ZK‡ZK‡ZK‡ZK‡ZK‡ZK‡ZK‡ZK‡Z<‡Z<‡Z<‡Z<‡Z<‡Z<‡Z<‡Z<‡Z<‡Z<‡Z<‡Z<‡Z<‡Z<‡Z<‡Z<‡Z<‡Z<‡Z<‡Z<‡Z<‡Z<‡Z<‡Z<‡Z<‡Z<‡Z<‡Z<‡Z<‡Z<‡Z<‡Z<‡Z<‡Z<‡Z<‡K<‡K<‡K<‡K<‡K<‡K<‡K<‡K<‡K<‡K<‡K<‡K<‡K<‡K<‡K<‡K<‡K<‡K<‡K<‡K<‡K<‡K<‡K<‡K<‡K<‡K<‡K<‡K<‡K<‡K<‡K<‡K<‡K<‡K<‡K<‡K<‡K<‡K<‡K<‡K<‡K<‡K<‡K<‡K<‡K<‡K<‡K<‡K<‡K<‡K<‡K<‡K<‡K<‡K<‡K<‡K<‡K<‡K<‡K-‡K-‡K-‡K-‡K-‡K-‡K-‡K-‡K-‡K-‡K-‡K-‡K-‡K-‡K-‡K-‡K-‡K-‡K-‡K-‡K-‡K-‡K-‡K-‡K-‡K-‡K-‡K-‡K-‡K-‡K-‡K-‡K-‡K-‡K-‡K-‡K-‡K-‡K-‡K-‡K-‡K-‡K-‡K-‡K-‡K-‡K-‡K-‡K-‡K-‡K-‡K-‡K-‡K-‡K-‡K-‡K-‡K-‡K-‡K-‡K-‡K-‡K-‡K-‡K-‡K<‡K<‡K<‡K<‡K<‡K<‡K<‡K<‡K<‡K<‡K<‡K<‡K<‡K<‡K<‡K<‡K<‡K<‡K<‡K<‡K<‡K<‡K<‡K<‡K<‡K<‡K<‡K<‡K<‡K<‡K<‡K<‡K<‡K<‡K<‡K<‡K<‡K<‡K<‡K<‡K<‡K<‡K<‡K<‡K<‡K<‡K<‡K<‡K<‡K<‡K<‡K<‡K<‡K<‡K<‡K<‡K<‡K<‡K<‡K<‡K<‡K<‡K<‡K<‡K<‡K<‡K<‡K<‡Z<‡Z<‡Z<‡Z<‡Z<‡Z<‡Z<‡Z<‡Z<‡Z<‡Z<‡Z<‡Z<‡Z<‡Z<‡Z<‡Z<‡Z<‡Z<‡Z<‡Z<‡Z<‡Z<‡Z<‡Z<‡Z<‡Z<‡Z<‡Z<‡Z<‡Z<‡Z<‡Z<‡Z<‡Z<‡Z<‡Z<‡Z<‡Z<‡Z<‡Z<‡Z<‡Z<‡Z<‡Z<‡Z<‡Z<‡Z<‡ZK‡ZK‡ZK‡ZK‡ZK‡ZK‡ZK‡ZK‡ZK‡ZK‡ZK‡ZK‡ZK‡ZK‡ZK‡ZK‡ZK‡ZK‡ZK‡ZK‡ZK‡ZK‡ZK‡ZK‡ZK‡ZK‡ZK‡ZK‡ZK‡ZK‡ZK‡ZK‡ZK‡ZK‡ZK‡ZK‡ZK‡ZK‡ZK‡ZK‡ZK‡ZK‡ZK‡ZK‡ZK‡ZK‡ZK‡ZK‡ZK‡ZK‡ZK‡ZK‡ZK‡ZK‡Z<‡Z<‡Z<‡Z<‡Z<‡Z<‡Z<‡Z<‡Z<‡Z<‡Z<‡Z<‡Z<‡Z<‡Z<‡Z<‡Z<‡Z<‡Z<‡Z<‡Z<‡Z<‡Z<‡Z<‡Z<‡Z<‡Z<‡Z<‡Z<‡Z<‡Z<‡Z<‡Z<‡Z<‡Z<‡Z<‡Z<‡Z<‡Z<‡Z<‡Z<‡Z<‡Z<‡Z<‡Z<‡Z<‡Z<‡Z<‡K<‡K<‡K<‡K<‡K<‡K<‡K<‡K<‡K<‡K<‡K<‡K<‡K<‡K<‡K<‡K<‡K<‡K<‡K<‡K<‡K<‡K<‡K<‡K<‡K<‡K<‡K<‡K<‡K<‡K<‡K<‡K<‡K<‡K<‡K<‡K<‡K<‡K<‡K<‡K<‡K<‡K<‡K<‡K<‡K<‡K<‡K<‡K<‡K<‡K<‡K<‡K<‡K<‡K<‡K<‡K<‡K<‡K<‡K<‡K<‡K<‡K<‡K<‡K<‡K<‡K<‡K<‡K<‡K<‡K<‡K<‡K<‡K<‡K<‡K<‡K<‡K<‡K<‡K<‡K<‡K<‡K<‡K<‡K<‡K<‡K<‡K<‡K<‡K<‡K<‡K<‡K<‡K<‡K<‡K<‡K<‡K<‡K<‡K<‡K<‡K<‡K<‡K<‡K<‡K<‡K<‡K<‡K<‡K<‡K<‡K<‡K<‡K<‡K<‡K<‡K<‡K<‡K<‡K<‡K<‡K<‡K<‡K<‡K<‡K<‡K<‡K<‡K<‡K<‡K<‡K<‡K<‡K<‡K<‡K<‡K<‡K<‡Z<‡Z<‡Z<‡Z<‡Z<‡Z<‡Z<‡Z<‡Z<‡Z<‡Z<‡Z<‡Z<‡Z<‡Z<‡Z<‡Z<‡Z<‡Z<‡Z<‡Z<‡Z<‡Z<‡Z<‡Z<‡Z<‡Z<‡Z<‡Z<‡Z<‡Z<‡Z<‡Z<‡Z<‡Z<‡Z<‡Z<‡Z<‡Z<‡Z<‡Z<‡Z<‡Z<‡Z<‡Z<‡Z<‡Z<‡Z<‡Z<‡Z<‡Z<‡Z<‡Z<‡Z<‡Z<‡Z<‡Z<‡Z<‡Z<‡Z<‡Z<‡Z<‡Z<‡Z<‡Z<‡Z<‡Z<‡Z<‡Z<‡Z<‡Z<‡Z<‡Z<‡Z<‡Z<‡ZK‡ZK‡ZK‡ZK‡ZK‡ZK‡ZK‡ZK‡ZK‡ZK‡ZK‡ZK‡iK‡iK‡iK‡iK‡iK‡iK‡iK‡iK‡iK‡iK‡iK‡iK‡iK‡iK‡iK‡iK‡iK‡iK‡iK‡iK‡iK‡iK‡iK‡iK‡iK‡iK‡iK‡iK‡iK‡iK‡iK‡iK‡iK‡iK‡iK‡iK‡iK‡iK‡iK‡iK‡iK‡iK‡ZK‡ZK‡ZK‡ZK‡ZK‡ZK‡ZK‡ZK‡ZK‡ZK‡ZK‡ZK‡Z<‡Z<‡Z<‡Z<‡Z<‡Z<‡Z<‡Z<‡Z<‡Z<‡Z<‡Z<‡Z<‡Z<‡Z<‡Z<‡Z<‡Z<‡Z<‡Z<‡Z<‡Z<‡Z<‡Z<‡Z<‡Z<‡Z<‡Z<‡Z<‡Z<‡Z<‡Z<‡Z<‡Z<‡Z<‡Z<‡Z<‡Z<‡Z<‡Z<‡Z<‡Z<‡Z<‡Z<‡Z<‡Z<‡Z<‡Z<‡Z<‡Z<‡Z<‡Z<‡Z<‡Z<‡Z<‡Z<‡Z<‡Z<‡Z<‡Z<‡Z<‡Z<‡Z<‡Z<‡Z<‡Z<‡Z<‡Z<‡Z<‡Z<‡Z<‡Z<‡Z<‡Z<‡Z<‡K<‡K<‡K<‡K<‡Z<‡Z<‡Z<‡Z<‡Z<‡Z<‡Z<‡Z<‡Z<‡Z<‡Z<‡Z<‡Z<‡Z<‡Z<‡Z<‡Z<‡Z<‡Z<‡Z<‡Z<‡Z<‡Z<‡Z<‡Z<‡Z<‡Z<‡Z<‡Z<‡Z<‡Z<‡Z<‡Z<‡Z<‡Z<‡Z<‡Z<‡Z<‡Z<‡Z<‡Z<‡Z<‡Z<‡Z<‡Z<‡Z<‡Z<‡Z<‡Z<‡Z<‡Z<‡Z<‡Z<‡Z<‡Z<‡Z<‡Z<‡Z<‡Z<‡Z<‡Z<‡Z<‡Z<‡Z<‡Z<‡Z<‡Z<‡Z<‡Z<‡Z<‡Z<‡Z<‡Z<‡Z<‡Z<‡Z<‡Z<‡Z<‡Z<‡Z<‡Z<‡Z<‡Z<‡Z<‡Z<‡Z<‡Z<‡Z<‡Z<‡Z<‡Z<‡Z<‡Z<‡Z<‡Z<‡Z<‡Z<‡Z<‡Z<‡Z<‡Z<‡Z<‡Z<‡Z<‡Z<‡Z<‡Z<‡Z<‡Z<‡Z<‡Z<‡Z<‡Z<‡Z<‡Z<‡Z<‡Z<‡Z<‡Z<‡Z<‡Z<‡Z<‡Z<‡Z<‡Z<‡Z<‡Z<‡Z<‡Z<‡Z<‡Z<‡Z<‡Z<‡Z<‡Z<‡Z<‡Z<‡Z<‡Z<‡Z<‡Z<‡Z<‡Z<‡Z<‡Z<‡Z<‡Z<‡Z<‡Z<‡Z<‡Z<‡Z<‡Z<‡Z<‡Z<‡Z<‡Z<‡Z<‡Z<‡Z<‡Z<‡Z<‡Z<‡Z<‡Z<‡Z<‡Z<‡Z<‡i<‡iK‡iK‡iK‡iK‡iK‡iK‡iK‡iK‡iK‡iK‡iK‡iK‡iK‡iK‡iK‡iK‡iK‡iK‡iK‡iK‡iK‡iK‡iK‡iK‡iK‡iK‡iK‡iK‡iK‡iK‡iK‡iK‡iK‡iK‡iK‡iK‡iK‡iK‡iK‡iK‡iK‡iK‡iK‡iK‡iK‡iK‡iK‡iK‡iK‡iK‡iK‡iK‡iK‡iK‡iK‡iK‡iK‡iK‡iK‡iK‡iK‡iK‡iK‡iK‡iK‡iK‡iK‡iK‡iK‡iK‡iK‡iK‡iK‡iK‡iK‡iK‡iK‡iK‡i<‡Z<‡Z<‡Z<‡Z<‡Z<‡Z<‡á––á––á––á––á––á––á––á––á––á––á––á––á––á––á––á––Z<‡Z<‡Z<‡Z<‡Z<‡Z<‡Z<‡Z<‡Z<‡Z<‡Z<‡Z<‡Z<‡Z<‡Z<‡Z<‡Z<‡Z<‡Z<‡Z<‡Z<‡Z<‡Z<‡Z<‡Z<‡Z<‡Z<‡Z<‡Z<‡Z<‡Z<‡Z<‡Z<‡Z<‡Z<‡Z<‡Z<‡Z<‡Z<‡Z<‡Z<‡Z<‡Z<‡Z<‡Z<‡Z<‡Z<‡Z<‡Z<‡Z<‡Z<‡Z<‡Z<‡Z<‡Z<‡Z<‡Z<‡Z<‡Z<‡Z<‡Z<‡Z<‡Z<‡Z<‡Z<‡Z<‡Z<‡Z<‡Z<‡Z<‡Z<‡Z<‡Z<‡Z<‡Z<‡Z<‡Z<‡Z<‡Z<‡Z<‡Z<‡Z<‡Z<‡Z<‡Z<‡Z<‡Z<‡Z<‡Z<‡Z<‡Z<‡Z<‡Z<‡Z<‡Z<‡Z<‡Z<‡Z<‡Z<‡Z<‡Z<‡Z<‡Z<‡Z<‡Z<‡Z<‡Z<‡Z<‡Z<‡Z<‡Z<‡Z<‡Z<‡Z<‡Z<‡Z<‡Z<‡Z<‡Z<‡Z<‡Z<‡Z<‡Z<‡Z<‡Z<‡Z<‡Z<‡Z<‡Z<‡Z<‡Z<‡Z<‡Z<‡Z<‡Z<‡Z<‡Z<‡Z<‡Z<‡Z<‡Z<‡Z<‡Z<‡Z<‡Z<‡Z<‡Z<‡Z<‡Z<‡Z<‡Z<‡Z<‡Z<‡Z<‡Z<‡Z<‡Z<‡Z<‡Z<‡Z<‡Z<‡Z<‡Z<‡Z<‡Z<‡Z<‡Z<‡Z<‡Z<‡Z<‡Z<‡Z<‡Z<‡Z<‡Z<‡Z<‡Z<‡Z<‡Z<‡Z<‡Z<‡Z<‡Z<‡Z<‡Z<‡Z<‡Z<‡Z<‡Z<‡Z<‡Z<‡Z<‡Z<‡Z<‡Z<‡Z<‡Z<‡Z<‡Z<‡Z<‡Z<‡i<‡i<‡i<‡i<‡i<‡i<‡i<‡i<‡i<‡i<‡i<‡i<‡i<‡iK‡iK‡iK‡iK‡iK‡iK‡iK‡iK‡iK‡iK‡iK‡iK‡iK‡iK‡iK‡iK‡iK‡iK‡iK‡iK‡iK‡iK‡iK‡iK‡iK‡iK‡iK‡iK‡iK‡iK‡iK‡iK‡iK‡iK‡iK‡iK‡iK‡iK‡iK‡iK‡iK‡iK‡iK‡iK‡iK‡iK‡iK‡iK‡iK‡iK‡iK‡iK‡iK‡iK‡iK‡iK‡iK‡iK‡iK‡iK‡iK‡iK‡iK‡iK‡iK‡iK‡iK‡iK‡iK‡iK‡iK‡iK‡iK‡iK‡iK‡iK‡iK‡iK‡iK‡iK‡iK‡iK‡iK‡iK‡iK‡á––á––á––á––á––á––á––á––á––á––á––á––á––á––á––á––á––á––á––á––á––á––á––á––á––á––Z<‡Z<‡Z<‡Z<‡Z<‡Z<‡Z<‡Z<‡Z<‡Z<‡Z<‡Z<‡Z<‡Z<‡Z<‡Z<‡Z<‡Z<‡Z<‡Z<‡Z<‡Z<‡Z<‡Z<‡Z<‡Z<‡Z<‡Z<‡Z<‡Z<‡Z<‡Z<‡Z<‡Z<‡Z<‡Z<‡Z<‡Z<‡Z<‡Z<‡Z<‡Z<‡Z<‡Z<‡Z<‡Z<‡Z<‡Z<‡Z<‡Z<‡Z<‡Z<‡Z<‡Z<‡Z<‡Z<‡Z<‡Z<‡Z<‡Z<‡Z<‡Z<‡Z<‡Z<‡Z<‡Z<‡Z<‡Z<‡Z<‡Z<‡Z<‡Z<‡Z<‡Z<‡Z<‡Z<‡Z<‡Z<‡Z<‡Z<‡Z<‡Z<‡Z<‡Z<‡Z<‡Z<‡Z<‡Z<‡Z<‡Z<‡Z<‡Z<‡Z<‡Z<‡Z<‡Z<‡Z<‡Z<‡Z<‡Z<‡Z<‡Z<‡Z<‡Z<‡Z<‡Z<‡Z<‡Z<‡Z<‡Z<‡Z<‡Z<‡Z<‡Z<‡Z<‡Z<‡Z<‡Z<‡Z<‡Z<‡Z<‡Z<‡Z<‡Z<‡Z<‡Z<‡Z<‡Z<‡Z<‡Z<‡Z<‡Z<‡Z<‡Z<‡Z<‡Z<‡Z<‡Z<‡Z<‡Z<‡Z<‡Z<‡Z<‡Z<‡Z<‡Z<‡Z<‡Z<‡Z<‡Z<‡Z<‡Z<‡Z<‡Z<‡Z<‡Z<‡Z<‡Z<‡Z<‡Z<‡Z<‡Z<‡Z<‡Z<‡Z<‡Z<‡Z<‡Z<‡Z<‡Z<‡Z<‡Z<‡Z<‡Z<‡Z<‡Z<‡i<‡i<‡i<‡i<‡i<‡i<‡i<‡i<‡i<‡i<‡i<‡i<‡i<‡i<‡i<‡i<‡i<‡i<‡i<‡i<‡i<‡i<‡i<‡i<‡i<‡i<‡i<‡i<‡iK‡iK‡iK‡iK‡iK‡iK‡iK‡iK‡iK‡iK‡iK‡iK‡iK‡iK‡iK‡iK‡iK‡iK‡iK‡iK‡iK‡iK‡iK‡iK‡iK‡iK‡iK‡iK‡iK‡iK‡iK‡iK‡iK‡iK‡iK‡iK‡iK‡iK‡iK‡iK‡iK‡iK‡iK‡iK‡iK‡iK‡iK‡iK‡iK‡iK‡iK‡iK‡iK‡á––á––á––á––á––á––á––á––á––á––á––á––á––á––á––á––á––á––á––á––iK‡iK‡iK‡iK‡iK‡iK‡iK‡iK‡iK‡á––á––á––á––á––á––á––á––á––á––á––á––á––á––á––á––á––á––á––á––á––á––á––á––á––á––á––á––á––á––á––á––á––á––á––á––á––á––i<‡i<‡i<‡i<‡i<‡i<‡Z<‡Z<‡Z<‡Z<‡Z<‡Z<‡Z<‡Z<‡Z<‡Z<‡Z<‡Z<‡Z<‡Z<‡Z<‡Z<‡Z<‡Z<‡Z<‡Z<‡Z<‡Z<‡Z<‡Z<‡Z<‡Z<‡Z<‡Z<‡Z<‡Z<‡Z<‡Z<‡Z<‡Z<‡Z<‡Z<‡Z<‡Z<‡Z<‡Z<‡Z<‡Z<‡Z<‡Z<‡Z<‡Z<‡Z<‡Z<‡Z<‡Z<‡Z<‡Z<‡Z<‡Z<‡Z<‡Z<‡Z<‡Z<‡Z<‡Z<‡Z<‡Z<‡Z<‡Z<‡Z<‡Z<‡Z<‡Z<‡Z<‡Z<‡Z<‡Z<‡Z<‡Z<‡Z<‡Z<‡Z<‡Z<‡Z<‡Z<‡Z<‡Z<‡Z<‡Z<‡Z<‡Z<‡Z<‡Z<‡Z<‡Z<‡Z<‡Z<‡Z<‡Z<‡Z<‡Z<‡Z<‡Z<‡Z<‡Z<‡Z<‡Z<‡Z<‡Z<‡Z<‡Z<‡Z<‡Z<‡Z<‡Z<‡Z<‡Z<‡Z<‡Z<‡Z<‡Z<‡Z<‡Z<‡Z<‡Z<‡Z<‡Z<‡Z<‡Z<‡Z<‡Z<‡Z<‡Z<‡Z<‡i<‡i<‡i<‡i<‡i<‡i<‡i<‡i<‡i<‡i<‡i<‡á––á––á––á––á––á––á––á––á––á––á––á––á––á––á––á––i<‡i<‡i<‡i<‡i<‡i<‡i<‡i<‡i<‡i<‡i<‡i<‡i<‡i<‡i<‡i<‡i<‡i<‡i<‡i<‡i<‡i<‡i<‡i<‡i<‡i<‡i<‡i<‡i<‡i<‡i<‡i<‡i<‡iK‡iK‡iK‡iK‡iK‡iK‡iK‡iK‡iK‡iK‡iK‡iK‡iK‡iK‡iK‡iK‡iK‡iK‡iK‡iK‡iK‡iK‡iK‡iK‡iK‡iK‡iK‡iK‡xK‡xK‡xK‡xK‡xK‡xK‡xK‡xK‡xK‡xK‡xK‡xK‡xK‡xK‡xK‡xK‡xK‡xK‡xK‡xK‡xK‡xK‡xK‡xK‡xK‡xK‡xK‡á––á––á––á––á––á––á––á––á––á––á––á––á––á––á––á––á––á––á––á––á––á––á––á––á––á––á––á––á––á––á––á––á––á––á––á––á––á––á––á––á––á––á––á––á––á––á––á––á––á––á––á––á––á––á––á––á––á––á––á––á––á––á––á––á––á––á––á––á––á––á––á––á––á––i<‡i<‡i<‡i<‡i<‡i<‡i<‡i<‡i<‡i<‡i<‡i<‡i<‡i<‡i<‡i<‡i<‡i<‡i<‡i<‡i<‡i<‡i<‡i<‡i<‡i<‡i<‡i<‡i<‡i<‡i<‡i<‡i<‡i<‡i<‡i<‡i<‡i<‡i<‡i<‡i<‡i<‡i<‡i<‡i<‡i<‡i<‡i<‡i<‡i<‡i<‡i<‡i<‡i<‡i<‡i<‡i<‡i<‡i<‡i<‡i<‡i<‡i<‡i<‡i<‡i<‡i<‡i<‡i<‡i<‡i<‡i<‡i<‡i<‡i<‡i<‡i<‡i<‡i<‡i<‡i<‡i<‡i<‡i<‡i<‡i<‡i<‡i<‡i<‡i<‡i<‡i<‡i<‡i<‡i<‡i<‡i<‡i<‡i<‡i<‡i<‡i<‡i<‡i<‡i<‡i<‡i<‡i<‡i<‡i<‡i<‡i<‡i<‡i<‡i<‡i<‡i<‡i<‡i<‡i<‡i<‡i<‡i<‡i<‡i<‡i<‡i<‡i<‡i<‡i<‡i<‡i<‡i<‡i<‡i<‡i<‡i<‡i<‡á––á––á––á––á––á––á––á––á––á––á––á––á––á––á––á––á––á––á––á––á––á––á––á––i<‡i<‡i<‡i<‡i<‡i<‡i<‡i<‡i<‡i<‡i<‡i<‡i<‡i<‡i<‡i<‡i<‡i<‡i<‡i<‡i<‡i<‡i<‡i<‡iK‡iK‡iK‡iK‡iK‡iK‡iK‡iK‡iK‡iK‡iK‡iK‡iK‡iK‡iK‡iK‡iK‡xK‡xK‡xK‡xK‡xK‡xK‡xK‡xK‡xK‡xK‡xK‡xK‡xK‡xK‡xK‡xK‡xK‡xK‡xK‡xK‡xK‡xK‡xK‡xK‡xK‡xK‡xK‡xK‡xK‡xK‡xK‡xK‡xK‡xK‡xK‡xK‡xK‡xK‡xK‡xK‡xK‡xK‡á––á––á––á––á––á––á––á––á––á––á––á––á––á––á––á––á––á––á––á––á––á––á––á––á––á––á––á––á––á––á––á––á––á––á––á––á––á––á––á––á––á––á––á––á––á––á––á––á––á––á––á––á––á––á––á––á––á––á––á––á––á––á––á––á––á––á––á––á––á––á––á––á––á––á––á––á––á––á––á––i<‡i<‡i<‡i<‡i<‡i<‡i<‡i<‡i<‡i<‡i<‡i<‡i<‡i<‡i<‡i<‡i<‡i<‡i<‡i<‡i<‡i<‡i<‡i<‡i<‡i<‡i<‡i<‡i<‡i<‡i<‡i<‡i<xi<xi<xi<xi<xi<xi<xi<xi<xi<xi<xi<xi<xi<xi<xi<xi<xi<xi<xi<xi<xi<xi<xi<xi<xi<xi<xi<xi<xi<xi<xi<xi<xi<xi<xi<xi<xi<xi<xi<xi<xi<xi<xi<xi<xi<xi<xi<xi<xi<xi<xi<xi<xi<xi<xi<xi<xi<xi<xi<xi<xi<xi<xi<xi<xi<xi<xi<xi<xi<xi<xi<xi<xi<xi<xi<xi<xi<xi<xi<xi<xi<xi<xi<xi<xi<xi<xi<xi<xi<xi<xi<xi<xi<xi<xi<xi<xá––á––á––á––á––á––á––á––á––á––á––á––á––á––á––á––á––á––á––á––á––á––á––á––á––á––á––á––á––á––á––i<‡i<‡i<‡i<‡i<‡i<‡i<‡i<‡i<‡i<‡i<‡i<‡i<‡i<‡i<‡i<‡iK‡iK‡iK‡iK‡iK‡iK‡xK‡xK‡xK‡xK‡xK‡xK‡xK‡xK‡xK‡xK‡xK‡xK‡xK‡xK‡xK‡xK‡xK‡xK‡xK‡xK‡xK‡xK‡xK‡xK‡xK‡xK‡xK‡xK‡xK‡xK‡xK‡xK‡xK‡xK‡xK‡xK‡xK‡xK‡xK‡xK‡xK‡xK‡xK‡xK‡xK‡xK‡xK‡xK‡xK‡xK‡xK‡xK‡xK‡xK‡xK‡xK‡xK‡xK‡á––á––á––á––á––á––á––á––á––á––á––á––á––á––á––á––á––á––á––á––á––á––á––á––á––á––á––á––á––á––á––á––á––á––á––á––á––á––á––á––á––á––á––á––á––á––á––á––á––á––á––á––á––á––á––á––á––á––á––á––á––á––á––á––á––á––á––á––á––á––á––á––á––á––á––á––á––á––á––á––á––á––á––á––á––i<‡i<‡i<‡i<‡i<‡i<‡i<‡i<‡i<‡i<‡i<‡i<‡i<‡i<‡i<‡i<‡i<‡i<‡i<‡i<‡i<‡i<xi<xi<xi<xi<xi<xi<xi<xi<xi<xi<xi<xi<xi<xi<xi<xi<xi<xi<xi<xi<xi<xi<xi<xi<xi<xi<xi<xi<xi<xi<xi<xi<xi<xi<xi<xi<xi<xi<xi<xi<xi<xi<xi<xi<xi<xi<xi<xi<xi<xi<xi<xi<xi<xi<xi<xi<xi<xi<xi<xi<xi<xi<xi<xi<xi<xi<xi<xi<xi<xi<xi<xi<xi<xi<xi<xi<xi<xi<xi<xi<xi<xi<xi<xi<xi<xi<xi<xi<xi<xi<xi<xi<xi<xi<xi<xi<xi<xi<xi<xá––á––á––á––á––á––á––á––á––á––á––á––á––á––á––á––á––á––á––á––á––á––á––á––á––á––á––á––á––á––á––á––á––á––á––á––á––x<xx<xx<‡x<‡x<‡x<‡x<‡x<‡xK‡xK‡xK‡xK‡xK‡xK‡xK‡xK‡xK‡xK‡xK‡xK‡xK‡xK‡xK‡xK‡xK‡xK‡xK‡xK‡xK‡xK‡xK‡xK‡xK‡xK‡xK‡xK‡xK‡xK‡xK‡xK‡xK‡xK‡xK‡xK‡xK‡xK‡xK‡xK‡xK‡xK‡xK‡xK‡xK‡xK‡xK‡xK‡xK‡xK‡xK‡xK‡xK‡xK‡xK‡xK‡xK‡xK‡xK‡xK‡xK‡xK‡xK‡‡K‡‡K‡‡Z‡‡Z‡‡Z‡‡Z‡‡Z‡‡Z‡‡Z‡á––á––á––á––á––á––á––á––á––á––á––á––á––á––á––á––á––á––á––á––á––á––á––á––á––á––á––á––á––á––á––á––á––á––á––á––á––á––á––á––á––á––á––á––á––á––á––á––á––á––á––á––á––á––á––á––á––á––á––á––á––á––á––á––á––á––á––á––á––á––á––á––á––á––á––á––á––á––á––á––á––á––á––á––á––i<xi<xi<xi<xi<xi<xi<xi<xi<xi<xi<xi<xi<xi<xi<xi<xi<xi<xi<xi<xi<xi<xi<xi<xi<xi<xi<xi<xi<xi<xi<xi<xi<xi<xi<xi<xi<xi<xi<xi<xi<xi<xi<xi<xi<xi<xi<xi<xi<xi<xi<xi<xi<xi<xi<xi<xi<xi<xi<xi<xi<xi<xi<xi<xi<xi<xi<xi<xi<xi<xi<xi<xi<xi<xi<xi<xi<xi<xi<xi<xi<xi<xi<xi<xi<xi<xi<xi<xi<xi<xi<xi<xi<xi<xi<xi<xi<xi<xi<xi<xi<xi<xi<xi<xi<xi<xi<xi<xi<xi<xi<xi<xx<xx<xá––á––á––á––á––á––á––á––á––á––á––á––á––á––á––á––á––á––á––á––á––á––á––á––á––á––á––á––á––á––á––á––á––á––á––á––á––á––á––á––á––á––á––á––xKxxKxxKxxKxxKxxKxxKxxKxxKxxKxxKxxKxxKxxKxxKxxKxxK‡xK‡xK‡xK‡xK‡xK‡xK‡xK‡xK‡xK‡xK‡xK‡xK‡xK‡xK‡xK‡xK‡xK‡xK‡xK‡xK‡xK‡xK‡xK‡xK‡xK‡xK‡xK‡xK‡‡K‡‡K‡‡K‡‡K‡‡K‡‡K‡‡K‡‡K‡‡K‡‡K‡‡K‡‡K‡‡K‡‡Z‡‡Z‡‡Z‡‡Z‡‡Z‡‡Z‡‡Z‡‡Z‡‡Z‡‡Z‡‡Z‡‡Z‡‡Z‡‡Z‡‡Z‡‡Z‡‡Z‡‡Z‡‡Z‡‡Z‡‡Z‡‡Z‡‡Z‡‡Z‡á––á––á––á––á––á––á––á––á––á––á––á––á––á––á––á––á––á––á––á––á––á––á––á––á––á––á––á––á––á––á––á––á––á––á––á––á––á––á––á––á––á––á––á––á––á––á––á––á––á––á––á––á––á––á––á––á––á––á––á––á––á––á––á––á––á––á––á––á––á––á––á––á––á––á––á––á––á––á––á––x<xx<xx<xx<xx<xx<xx<xx<xx<xx<xx<xx<xx<xx<xx<xx<xx<xx<xx<xx<xx<xx<xx<xx<xx<xx<xx<xx<xx<xx<xx<xx<xx<xx<xx<xx<xx<xx<xx<xx<xx<xx<xx<xx<xx<xx<xx<xx<xx<xx<xx<xx<xx<xx<xx<xx<xx<xx<xx<xx<xx<xx<xx<xx<xx<xx<xx<xx<xx<xx<xx<xx<xx<xx<xx<xx<xx<xx<xx<xx<xx<xx<xx<xx<xx<xx<xx<xx<xx<xx<xx<xx<xx<xx<xx<xx<xx<xx<xx<xx<xx<xx<xx<xx<xx<xx<xx<xx<xx<xx<xx<xá––á––á––á––á––á––á––á––á––á––á––á––á––á––á––á––á––á––á––á––á––á––á––á––á––á––á––á––á––á––á––á––á––á––á––á––á––á––á––á––á––á––á––á––á––á––á––á––á––á––xKxxKxxKxxKxxKxxKxxKxxKxxKxxKxxKxxKxxKxxKxxKxxKxxKxxKxxKxxKxxKxxKxxKxxKxxKxxK‡xK‡‡K‡‡K‡‡K‡‡K‡‡K‡‡K‡‡K‡‡K‡‡K‡‡K‡‡K‡‡K‡‡K‡‡K‡‡K‡‡K‡‡K‡‡K‡‡K‡‡K‡‡K‡‡Z‡‡Z‡‡Z‡‡Z‡‡Z‡‡Z‡‡Z‡‡Z‡‡Z‡‡Z‡‡Z‡‡Z‡‡Z‡‡Z‡‡Z‡‡Z‡‡Z‡‡Z‡‡Z‡‡Z‡‡Z‡‡Z‡‡Z‡‡Z‡‡Z‡‡Z‡‡Z‡‡Z‡‡Z‡‡Z‡‡Z‡‡Z‡‡Z‡‡Z‡‡Z‡á––á––á––á––á––á––á––á––á––á––á––á––á––á––á––á––á––á––á––á––á––á––á––á––á––á––á––á––á––á––á––á––á––á––á––á––á––á––á––á––á––á––á––á––á––á––á––á––á––á––á––á––á––á––á––á––á––á––á––á––á––á––á––á––á––á––á––á––á––á––á––á––á––á––x<xx<xx<xx<xx<xx<xx<xx<xx<xx<xx<xx<xx<xx<xx<xx<xx<xx<xx<xx<xx<xx<xx<xx<xx<xx<xx<xx<xx<xx<xx<xx<xx<xx<xx<xx<xx<xx<xx<xx<xx<xx<xx<xx<xx<xx<xx<xx<xx<xx<xx<xx<xx<xx<xx<xx<xx<xx<xx<xx<xx<xx<xx<xx<xx<xx<xx<xx<xx<xx<xx<xx<xx<xx<xx<xx<xx<xx<xx<xx<xx<xx<xx<xx<xx<xx<xx<xx<xx<xx<xx<xx<xx<xx<xx<xx<xx<xx<xx<xx<xx<xx<xx<xx<xx<xx<xx<xx<xx<xx<xx<xá––á––á––á––á––á––á––á––á––á––á––á––á––á––á––á––á––á––á––á––á––á––á––á––á––á––á––á––á––á––á––á––á––á––á––á––á––á––á––á––á––á––á––á––á––á––á––á––á––á––á––á––á––á––xKxxKxxKxxKxxKxxKxxKxxKxxKx‡Kx‡Kx‡Kx‡Kx‡Kx‡Kx‡Kx‡Kx‡Kx‡Kx‡Kx‡Kx‡Kx‡Kx‡Kx‡Kx‡Kx‡Kx‡Kx‡Kx‡Kx‡Kx‡Kx‡Kx‡K‡‡K‡‡K‡‡K‡‡K‡‡K‡‡K‡‡K‡‡Z‡‡Z‡‡Z‡‡Z‡‡Z‡‡Z‡‡Z‡‡Z‡‡Z‡‡Z‡‡Z‡‡Z‡‡Z‡‡Z‡‡Z‡‡Z‡‡Z‡‡Z‡‡Z‡‡Z‡‡Z‡‡Z‡‡Z‡‡Z‡‡Z‡‡Z‡‡Z‡‡Z‡‡Z‡‡Z‡‡Z‡‡Z‡‡Z‡‡Z‡‡Z‡‡Z‡‡Z‡‡Z‡‡Z‡‡Z‡‡Z‡‡Z‡‡Z‡‡Z‡á––á––á––á––á––á––á––á––á––á––á––á––á––á––á––á––á––á––á––á––á––á––á––á––á––á––á––á––á––á––á––á––á––á––á––á––á––á––‡Kx‡Kx‡Kx‡Kx‡Kx‡KxxKxá––á––á––á––á––á––á––á––á––á––á––á––á––á––á––á––á––á––á––á––á––á––á––xKxxKxxKxx<xx<xx<xx<xx<xx<xx<xx<xx<xx<xx<xx<xx<xx<xx<xx<xx<xx<xx<xx<xx<xx<xx<xx<xx<xx<xx<xx<xx<xx<xx<xx<xx<xx<xx<xx<xx<xx<xx<xx<xx<xx<xx<xx<xx<xx<xx<xx<xx<xx<xx<xx<xx<xx<xx<xx<xx<xx<xx<xx<xx<xx<xx<xx<xx<xx<xx<xx<xx<xx<xx<xx<xx<xx<xx<xx<xx<xx<xx<xx<xx<xx<xx<xx<xx<xx<xx<xx<xx<xx<xx<xx<xx<xx<xx<xx<xx<xx<xx<xx<xx<xx<xx<xx<xx<xx<xx<xx<xx<xá––á––á––á––á––á––á––á––á––á––á––á––á––á––á––á––á––á––á––á––á––á––á––á––á––á––á––á––á––á––á––á––á––á––á––á––á––á––á––á––á––á––á––á––á––á––á––á––á––á––á––á––á––á––á––á––‡Kx‡Kx‡Kx‡Kx‡Kx‡Kx‡Kx‡Kx‡Kx‡Kx‡Kx‡Kx‡Kx‡Kx‡Kx‡Kx‡Kx‡Kx‡Kx‡Kx‡Kx‡Kx‡Kx‡Kx‡Kx‡Kx‡Kx‡Kx‡Kx‡Kx‡Kx‡Kx‡Kx‡Kx‡Kx‡Kx‡Zx‡Zx‡Zx‡Zx‡Zx‡Z‡‡Z‡‡Z‡‡Z‡‡Z‡‡Z‡‡Z‡‡Z‡‡Z‡‡Z‡‡Z‡‡Z‡‡Z‡‡Z‡–Z‡–Z‡–Z‡–Z‡–Z‡–Z‡–Z‡–Z‡–Z‡–Z‡–Z‡–Z‡–Z‡–Z‡–Z‡–Z‡–Z‡–Z‡–Z‡–Z‡–Z‡–Z‡–Z‡–Z‡–Z‡–Z‡‡Z‡‡Z‡‡Z‡‡Z‡‡Z‡‡Z‡‡Z‡á––á––á––á––á––á––á––á––á––á––á––á––á––á––á––á––á––á––á––á––á––á––á––á––á––á––‡Kx‡Kx‡Kx‡Kx‡Kx‡Kx‡Kx‡Kx‡Kx‡Kx‡Kx‡Kx‡Kx‡Kx‡Kx‡Kx‡Kx‡Kx‡Kx‡Kx‡Kx‡Kx‡Kx‡Kx‡Kx‡Kx‡Kxá––á––á––á––á––‡Kx‡Kx‡KxxKxxKxxKxxKxxKxxKxxKxxKxxKxxKxxKxxKxxKxxKxx<xx<xx<xx<xx<xx<xx<xx<xx<xx<xx<xx<xx<xx<xx<xx<xx<xx<xx<xx<xx<xx<xx<xx<xx<xx<xx<xx<xx<xx<xx<xx<xx<xx<xx<xx<xx<xx<xx<xx<xx<xx<xx<xx<xx<xx<xx<xx<xx<xx<xx<xx<xx<xx<xx<xx<xx<xx<xx<xx<xx<xx<xx<xx<xx<xx<xx<xx<xx<xx<xx<xx<xx<xx<xx<xx<xx<xx<xx<xx<xá––á––á––á––á––á––x<xx<xx<xx<xx<xx<xx<xx<xx<xx<x‡<x‡<x‡<x‡<x‡<xá––á––á––á––á––á––á––á––á––á––á––á––á––á––á––á––á––á––á––á––á––á––á––ð¥¥ð¥¥ð¥¥ð¥¥ð¥¥ð¥¥á––á––á––á––á––á––á––á––á––á––á––á––á––á––á––á––á––á––á––á––á––á––á––á––á––á––á––‡Kx‡Kx‡Kx‡Kx‡Kx‡Kx‡Kx‡Kx‡Kx‡Kx‡Kx‡Kx‡Kx‡Kx‡Kx‡Kx‡Kx‡Kx‡Kx‡Kx‡Kx‡Kx‡Kx‡Kx‡Kx‡Kx‡Kx‡Kx‡Kx‡Kx‡Kx‡Kx‡Zx‡Zx‡Zx‡Zx‡Zx‡Zx–Zx–Zx–Zx–Zx–Zx–Zx–Zx–Zx–Zx–Zx–Zx–Z‡–Z‡–Z‡–Z‡–Z‡–Z‡–Z‡–Z‡–Z‡–Z‡–Z‡–Z‡–Z‡–Z‡–Z‡–Z‡–Z‡–Z‡–Z‡–Z‡–Z‡–Z‡–Z‡–Z‡–Z‡–Z‡–Z‡–Z‡–Z‡–Z‡–Z‡–Z‡–Z‡–Z‡–Z‡–Z‡–Z‡–Z‡–Zx–Zx–Zx–Zx–Zx–Zxá––á––á––á––á––á––á––á––á––á––á––á––á––á––á––‡Kx‡Kx‡Kx‡Kx‡Kx‡Kx‡Kx‡Kx‡Kx‡Kx‡Kx‡Kx‡Kx‡Kx‡Kx‡Kx‡Kx‡Kx‡Kx‡Kx‡Kx‡Kx‡Kx‡Kx‡Kx‡Kx‡Kx‡Kx‡Kx‡Kx‡Kx‡Kx‡Kx‡Kx‡Kx‡Kx‡Kx‡Kx‡Kx‡Kx‡Kx‡Kx‡Kx‡Kx‡Kx‡Kx‡Kx‡Kx‡Kx‡Kx‡Kx‡Kx‡Kx‡Kx‡Kx‡Kx‡Kx‡Kx‡Kx‡Kx‡Kx‡Kx‡Kx‡Kx‡<x‡<x‡<x‡<x‡<x‡<x‡<x‡<x‡<x‡<x‡<x‡<x‡<x‡<x‡<x‡<x‡<x‡<x‡<x‡<x‡<x‡<x‡<x‡<x‡<x‡<x‡<x‡<x‡<x‡<x‡<x‡<x‡<x‡<x‡<x‡<x‡<x‡<x‡<x‡<x‡<x‡<x‡<x‡<x‡<x‡<x‡<x‡<x‡<x‡<x‡<x‡<x‡<x‡<x‡<x‡<x‡<x‡<x‡<x‡<x‡<x‡<x‡<x‡<xá––á––á––á––á––á––á––á––á––á––á––á––á––á––á––á––á––á––á––á––á––‡<x‡<x‡<x‡<x‡<x‡<x‡<x‡<xá––á––á––á––á––á––á––á––á––á––á––á––á––ð¥¥ð¥¥ð¥¥ð¥¥ð¥¥ð¥¥ð¥¥ð¥¥ð¥¥ð¥¥ð¥¥ð¥¥ð¥¥ð¥¥ð¥¥ð¥¥ð¥¥ð¥¥ð¥¥ð¥¥ð¥¥ð¥¥á––á––á––á––á––á––á––á––á––á––á––á––á––á––á––á––á––á––á––á––‡Kx‡Kx‡Kx‡Kx‡Kx‡Kx‡Kx‡Kx‡Kx‡Kx‡Kx‡Kx‡Kx‡Kx‡Kx‡Kx‡Kx‡Kx‡Kx‡Kx‡Kx‡Kx‡Kx‡Kx–Kx–Kx–Kx–Kx–Zx–Zx–Zx–Zx–Zx–Zx–Zx–Zx–Zx–Zx–Zx–Zx–Zx–Zx–Zx–Zx–Zx–Zx–Zx–Zx–Zx–Zx–Zx–Zx–Zx–Zx–Zx–Zx–Zx–Zx–Zx–Zx–Z‡–Z‡–Z‡–Z‡–Z‡–Z‡–Z‡–Z‡–Z‡–Z‡–Z‡–Z‡–Z‡–Z‡–Z‡–Z‡–Zx–Zx–Zx–Zx–Zx–Zx–Zx–Zx–Zx–Zx–Zx–Zx–Zx–Zx–Zx–Zx–Zx–Zx–Zx–Zx–Zx–Zx–Zx–Zx–Zx–Zx–Zx–Zx–Zx–Zx–Zx–Zx–Kx–Kx–Kx–Kx‡Kx‡Kx‡Kx‡Kx‡Kx‡Kx‡Kx‡Kx‡Kx‡Kx‡Kx‡Kx‡Kx‡Kx‡Kx‡Kx‡Kx‡Kx‡Kx‡Kx‡Kx‡Kx‡Kx‡Kx‡Kx‡Kx‡Kx‡Kx‡Kx‡Kx‡Kx‡Kx‡Kx‡Kx‡Kx‡Kx‡Kx‡Kx‡Kx‡Kx‡Kx‡Kx‡Kx‡Kx‡Kx‡Kx‡Kx‡Kx‡Kx‡Kx‡Kx‡Kx‡Kx‡Kx‡Kx‡Kx‡Kx‡Kx‡Kx‡Kx‡Kx‡Kx‡Kx‡Kx‡Kx‡Kx‡Kx‡Kx‡<x‡<x‡<x‡<x‡<x‡<x‡<x‡<x‡<x‡<x‡<x‡<x‡<x‡<x‡<x‡<x‡<x‡<x‡<x‡<x‡<x‡<x‡<x‡<x‡<x‡<x‡<x‡<x‡<x‡<x‡<x‡<x‡<x‡<x‡<x‡<x‡<x‡<x‡<x‡<x‡<x‡<x‡<x‡<x‡<x‡<x‡<x‡<x‡<x‡<x‡<x‡<x‡<xá––á––á––á––á––á––á––á––á––á––á––á––á––á––á––á––á––á––á––á––á––á––á––á––á––á––á––á––á––á––á––á––á––ð¥¥ð¥¥ð¥¥ð¥¥ð¥¥ð¥¥ð¥¥ð¥¥ð¥¥ð¥¥ð¥¥ð¥¥ð¥¥ð¥¥ð¥¥ð¥¥ð¥¥ð¥¥ð¥¥ð¥¥ð¥¥ð¥¥ð¥¥ð¥¥ð¥¥ð¥¥ð¥¥ð¥¥ð¥¥ð¥¥ð¥¥ð¥¥ð¥¥ð¥¥ð¥¥ð¥¥ð¥¥á––á––á––á––á––á––á––á––á––á––á––á––á––á––á––‡Kx‡Kx‡Kx‡Kx‡Kx‡Kx‡Kx‡Kx‡Kx‡Kx–Kx–Kx–Kx–Kx–Kx–Kx–Kx–Kx–Kx–Kx–Kx–Kx–Kx–Kx–Kx–Kx–Zx–Zx–Zx–Zx–Zx–Zx–Zx–Zx–Zx–Zx–Zx–Zx–Zx–Zx–Zx–Zx–Zx–Zx–Zx–Zx–Zx–Zx–Zx–Zx–Zx–Zx–Zx–Zx–Zx–Zx–Zx–Zx–Zx–Zx–Zx–Zx–Zx–Zx–Zx–Zx–Zx–Zx–Zx–Zx–Zx–Zx–Zx–Zx–Zx–Zx–Zx–Zx–Zx–Zx–Zx–Zx–Zx–Zx–Zx–Zx–Zx–Zx–Zx–Zx–Zx–Zx–Zx–Zx–Zx–Zx–Zx–Zx–Zx–Zx–Zx–Zx–Zx–Zx–Zx–Zx–Zx–Zx–Zx–Zx–Zx–Zx–Zx–Zx–Kx–Kx–Kx–Kx–Kx–Kx–Kx–Kx–Kx–Kx–Kx–Kx–Kx–Kx–Kx–Kx‡Kx‡Kx‡Kx‡Kx‡Kx‡Kx‡Kx‡Kx‡Kx‡Kx‡Kx‡Kx‡Kx‡Kx‡Kx‡Kx‡Kx‡Kx‡Kx‡Kx‡Kx‡Kx‡Kx‡Kx‡Kx‡Kx‡Kx‡Kx‡Kx‡Kx‡Kx‡Kx‡Kx‡Kx‡Kx‡Kx‡Kx‡Kx‡Kx‡Kx‡Kx‡Kx‡Kx‡Kx‡Kx‡Kx‡Kx‡Kx‡Kx‡Kx‡Kx‡Kx‡<x‡<x‡<x‡<x‡<x‡<x‡<x‡<x‡<x‡<x‡<x‡<x‡<x‡<x‡<x‡<x‡<x‡<x‡<x‡<x‡<x‡<x‡<x‡<x‡<x‡<x‡<x‡<x‡<x‡<x‡<x‡<x‡<x‡<x‡<x‡<x‡<x‡<x‡<x‡<x‡<x‡Kx‡Kx‡Kx‡Kx‡Kx‡Kx‡Kx‡Kx‡Kxá––á––á––á––á––á––á––á––á––á––á––á––á––á––á––á––á––á––á––á––á––á––á––á––á––á––á––á––á––á––á––á––á––á––á––á––á––á––ð¥¥ð¥¥ð¥¥ð¥¥ð¥¥ð¥¥ð¥¥ð¥¥ð¥¥ð¥¥ð¥¥ð¥¥ð¥¥ð¥¥ð¥¥ð¥¥ð¥¥ð¥¥ð¥¥ð¥¥ð¥¥ð¥¥ð¥¥ð¥¥ð¥¥ð¥¥ð¥¥ð¥¥ð¥¥ð¥¥ð¥¥ð¥¥ð¥¥ð¥¥ð¥¥ð¥¥ð¥¥ð¥¥á––á––á––á––á––á––á––á––á––á–––Kx–Kx–Kx–Kx–Kx–Kx–Kx–Kx–Kx–Kx–Kx–Kx–Kx–Kx–Kx–Kx–Kx–Kx–Kx–Kx–Kx–Kx–Kx–Kx–Kx–Zx–Zx–Zx–Zx–Zx–Zx–Zx–Zx–Zx–Zx–Zx–Zx–Zx–Zx–Zx–Zx–Zx–Zx–Zx–Zx–Zx–Zx–Zx–Zx–Zx–Zx–Zx–Zx–Zx–Zx–Zx–Zx¥Zx¥Zx¥Zx¥Zx¥Zx¥Zx¥Zx¥Zx¥Zx¥Zx¥Zx¥Zx¥Zx¥Zx¥Zx¥Zx¥Zx¥Zx¥Zx¥Zx¥Zx¥Zx¥Zx¥Zx¥Zx¥Zx¥Zx¥Zx¥Zx¥Zx–Zx–Zx–Zx–Zx–Zx–Zx–Zx–Zx–Zx–Zx–Zx–Zx–Zx–Zx–Zx–Zx–Zx–Zx–Zx–Zx–Zx–Zx–Zx–Zx–Zx–Zx–Zx–Zx–Zx–Zx–Zx–Zx–Kx–Kx–Kx–Kx–Kx–Kx–Kx–Kx–Kx–Kx–Kx–Kx–Kx–Kx–Kx–Kx–Kx–Kx–Kx–Kx–Kx–Kx–Kx–Kx–Kx–Kx–Kx–Kx–Kx–Kx–Kx–Kx–Kx–Kx–Kx–Kx‡Kx‡Kx‡Kx‡Kx‡Kx‡Kx‡Kx‡Kx‡Kx‡Kx‡Kx‡Kx‡Kx‡Kx‡Kx‡Kx‡Kx‡Kx‡Kx‡Kx‡Kx‡Kx‡Kx‡Kx‡Kx‡Kx‡Kx‡Kx‡Kx‡Kx‡Kx‡Kx‡Kx‡Kx‡Kx‡Kx‡Kx‡Kx‡Kx‡Kx‡Kx‡Kx‡Kx‡Kx‡Kx‡Kx‡Kx‡Kx‡Kx‡Kx‡Kx‡Kx‡Kx‡Kx‡Kx‡Kx‡Kx‡Kx‡Kx‡Kx‡Kx‡Kx‡Kx‡Kx‡Kx‡Kx‡Kx‡Kx‡Kx‡Kx‡Kx‡Kx‡Kx‡Kx‡Kx‡Kxá––á––á––á––á––á––á––á––á––á––á––á––á––á––á––á––á––á––á––á––á––á––á––á––á––á––á––á––á––á––á––á––á––á––á––á––á––á––á––á––á––á––á––á––á––á––ð¥¥ð¥¥ð¥¥ð¥¥ð¥¥ð¥¥ð¥¥á––á––á––á––á––á––á––á––á––á––á––á––á––á––á––á––á––á––á––á––á––á––á––á––á––á––á––á––á–––Kx–Kx–Kx–Kx–Kx–Kx–Kx–Kx–Kx–Kx–Kx–Kx–Kx–Kx–Kx–Kx–Kx–Kx–Kx–Kx–Kx–Kx–Kx–Kx–Kx–Kx–Kx–Kx–Zx–Zx–Zx–Zx–Zx–Zx–Zx–Zx–Zx–Zx–Zx–Zx–Zx–Zx–Zx–Zx–Zx–Zx–Zx–Zx¥Zx¥Zx¥Zx¥Zx¥Zx¥Zx¥Zx¥Zx¥Zx¥Zx¥Zx¥Zx¥Zx¥Zx¥Zx¥Zx¥Zx¥Zx¥Zx¥Zx¥Zx¥Zx¥Zx¥Zx¥Zx¥Zx¥Zx¥Zx¥Zx¥Zx¥Zx¥Zx¥Zx¥Zx¥Zx¥Zx¥Zx¥Zx¥Zx¥Zx¥Zx¥Zx¥Zx¥Zx¥Zx¥Zx¥Zx¥Zx¥Zx¥Zx¥Zx¥Zx¥Zx¥Zx¥Zx¥Zx¥Zx¥Zx¥Zx¥Zx¥Zx¥Zx–Zx–Zx–Zx–Zx–Zx–Zx–Zx–Zx–Zx–Zx–Zx–Zx–Zx–Zx–Zx–Zx–Zx–Zx–Zx–Zx–Kx–Kx–Kx–Kx–Kx–Kx–Kx–Kx–Kx–Kx–Kx–Kx–Kx–Kx–Kx–Kx–Kx–Kx–Kx–Kx–Kx–Kx–Kx–Kx–Kx–Kx–Kx–Kx–Kx–Kx–Kx–Kx–Kx–Kx–Kx–Kx–Kx–Kx–Kx–Kx–Kx–Kx–Kx–Kx–Kx–Kx–Kx–Kx–Kx–Kx–Kx–Kx–Kx–Kx–Kx–Kx–Kx–Kx–Kx–Kx–Kx–Kx–Kx–Kx–Kx–Kx–Kx–Kx–Kx–Kx–Kx–Kx–Kx–Kx–Kx–Kx–Kx–Kx–Kx–Kx–Kx–Kx–Kx–Kx–Kx–Kx–Kx–Kx–Kx–Kx–Kx–Kx–Kx–Kx–Kx–Kx–Kx–Kx–Kx–Kx–Kx–Kx–Kx–Kx–Kxá––á––á––á––á––á––á––á––á––á––á––á––á––á––á––á––á––á––á––á––á––á––á––á––á––á––á––á––á––á––á––á––á––á––á––á––á––á––á––á––á––á––á––á––á––á––á––á––á––á––á––á––á––á––á––á––á––á––á––á––á––á––á––á––á––á––á––á––á––á––á––á––á––á––á––á––á––á––á––á––á––á––á––á––á––á––á––á–––Kx–Kx–Kx–Kx–Kx–Kx–Kx–Kx–Kx–Kx–Kx–Kx–Kx–Kx–Kx–Kx–Kx–Kx–Kx–Kx–Kx–Kx–Zx–Zx–Zx–Zx–Zx–Zx–Zx–Zx–Zx–Zx¥Zx¥Zx¥Zx¥Zx¥Zx¥Zx¥Zx¥Zx¥Zx¥Zx¥Zx¥Zx¥Zx¥Zx¥Zx¥Zx¥Zx¥Zx¥Zx¥Zx¥Zx¥Zx¥Zx¥Zx¥Zx¥Zx¥Zx¥Zx¥Zx¥Zx¥Zx¥Zx¥ix¥ix¥ix¥ix¥ix¥ix¥ix¥ix¥ix¥ix¥ix¥ix¥ix¥ix¥ix¥ix¥ix¥ix¥ix¥ix¥ix¥ix¥ix¥ix¥Zx¥Zx¥Zx¥Zx¥Zx¥Zx¥Zx¥Zx¥Zx¥Zx¥Zx¥Zx¥Zx¥Zx¥Zx¥Zx¥Zx¥Zx¥Zx¥Zx¥Zx¥Zx¥Zx¥Zx¥Zx¥Zx¥Zx¥Zx¥Zx¥Zx¥Zx¥Zx–Zx–Zx–Zx–Zx–Zx–Zx–Zx–Zx–Zx–Zx–Kx–Kx–Kx–Kx–Kx–Kx–Kx–Kx–Kx–Kx–Kx–Kx–Kx–Kx–Kx–Kx–Kx–Kx–Kx–Kx–Kx–Kx–Kx–Kx–Kx–Kx–Kx–Kx–Kx–Kx–Kx–Kx–Kx–Kx–Kx–Kx–Kx–Kx–Kx–Kx–Kx–Kx–Kx–Kx–Kx–Kx–Kx–Kx–Kx–Kx–Kx–Kx–Kx–Kx–Kx–Kx–Kx–Kx–Kx–Kx–Kx–Kx–Kx–Kx–Kx–Kx–Kx–Kx–Kx–Kx–Kx–Kx–Kx–Kx–Kx–Kx–Kx–Kx–Kx–Kx–Kx–Kx–Kx–Kx–Kx–Kx–Kx–Kx–Kx–Kx–Kx–Kx–Kx–Kx–Kx–Kx–Kx–Kx–Kx–Kxá––á––á––á––á––á––á––á––á––á––á––á––á––á––á––á––á––á––á––á––á––á––á––á––á––á––á––á––á––á––á––á––á––á––á––á––á––á––á––á––á––á––á––á––á––á––á––á––á––á––á––á––á––á––á––á––á––á––á––á––á––á––á––á––á––á––á––á––á––á––á––á––á––á––á––á––á––á––á––á––á––á––á––á––á––á––á––á––á––á––á––á–––Kx–Kx–Kx–Kx–Kx–Kx–Kx–Kx–Kx–Kx–Kx–Kx–Kx–Kx¥Kx¥Kx¥Zx¥Zx¥Zx¥Zx¥Zx¥Zx¥Zx¥Zx¥Zx¥Zx¥Zx¥Zx¥Zx¥Zx¥Zx¥Zx¥Zx¥Zx¥Zx¥Zx¥Zx¥Zx¥Zx¥Zx¥Zx¥Zx¥Zx¥Zx¥Zx¥Zx¥Zx¥Zx¥Zx¥Zx¥Zx¥Zx¥Zx¥Zx¥Zx¥Zx¥ix¥ix¥ix¥ix¥ix¥ix¥ix¥ix¥ix¥ix¥ix¥ix¥ix¥ix¥ix¥ix¥ix¥ix¥ix¥ix¥ix¥ix¥ix¥ix¥ix¥ix¥ix¥ix¥ix¥ix¥ix¥ix¥ix¥ix¥ix¥ix¥Zx¥Zx¥Zx¥Zx¥Zx¥Zx¥Zx¥Zx¥Zx¥Zx¥Zx¥Zx¥Zx¥Zx¥Zx¥Zx¥Zx¥Zx¥Zx¥Zx¥Zx¥Zx¥Zx¥Zx¥Zx¥Zx¥Zx¥Zx¥Zx¥Zx¥Zx¥Zx¥Zx¥Zx¥Zx¥Zx¥Zx¥Zx¥Zx¥Zx¥Kx¥Kx–Kx–Kx–Kx–Kx–Kx–Kx–Kx–Kx–Kx–Kx–Kx–Kx–Kx–Kx–Kx–Kx–Kx–Kx–Kx–Kx–Kx–Kx–Kx–Kx–Kx–Kx–Kx–Kx–Kx–Kx–Kx–Kx–Kx–Kx–Kx–Kx–Kx–Kx–Kx–Kx–Kx–Kx–Kx–Kx–Kx–Kx–Kx–Kx–Kx–Kx–Kx–Kx–Kx–Kx–Kx–Kx–Kx–Kx–Kx–Kx–Kx–Kx–Kx–Kx–Kx–Kx–Kx–Kx–Kx–Kx–Kx–Kx–Kx–Kx–Kx–Kx–Kx–Kx–Kx–Kx–Kx–Kx–Kx–Kx–Kx–Kx–Kx–Kx–Kx–Kx–Kx–Kxá––á––á––á––á––á––á––á––á––á––á––á––á––á––á––á––á––á––á––á––á––á––á––á––á––á––á––á––á––á––á––á––á––á––á––á––á––á––á––á––á––á––á––á––á––á––á––á––á––á––á––á––á––á––á––á––á––á––á––á––á––á––á––á––á––á––á––á––á––á––á––á––á––á––á––á––á––á––á––á––á––á––á––á––á––á––á––á––á––á––á––á––á––á––á––á––¥Kx¥Kx¥Kx¥Kx¥Kx¥Kx¥Kx¥Kx¥Kx¥Kx¥Zx¥Zx¥Zx¥Zx¥Zx¥Zx¥Zx¥Zx¥Zx¥Zx¥Zx¥Zx¥Zx¥Zx¥Zx¥Zx¥Zx¥Zx¥Zx¥Zx¥Zx¥Zx¥Zx¥Zx¥Zx¥Zx¥Zx¥Zx¥Zx¥Zx¥Zx¥Zx¥Zx¥Zx¥Zx¥Zx¥Zx¥Zx¥Zx¥ix¥ix¥ix¥ix¥ix¥ix¥ix¥ix´ix´ix´ix´ix´ix´ix´ix´ix´ix´ix´ix´ix´ix´ix´ix´ix´ix´ix´ix´ix´ix´ix´ix´ix´ix´ix´ix´ix´ix´ix¥ix¥ix¥ix¥ix¥ix¥ix¥ix¥ix¥Zx¥Zx¥Zx¥Zx¥Zx¥Zx¥Zx¥Zx¥Zx¥Zx¥Zx¥Zx¥Zx¥Zx¥Zx¥Zx¥Zx¥Zx¥Zx¥Zx¥Zx¥Zx¥Zx¥Zx¥Zx¥Zx¥Zx¥Zx¥Zx¥Zx¥Zx¥Zx¥Zx¥Zx¥Zx¥Zx¥Zx¥Zx¥Zx¥Kx¥Kx¥Kx¥Kx¥Kx¥Kx¥Kx¥Kx¥Kx¥Kx¥Kx¥Kx¥Kx¥Kx¥Kx¥Kx¥Kx¥Kx¥Kx¥Kx¥Kx¥Kx–Kx–Kx–Kx–Kx–Kx–Kx–Kx–Kx–Kx–Kx–Kx–Kx–Kx–Kx–Kx–Kx–Kx–Kx–Kx–Kx–Kx–Kx–Kx–Kx–Kx–Kx–Kx–Kx–Kx–Kx–Kx–Kx–Kx–Kx–Kx–Kx–Kx–Kx–Kx–Kx–Kx–Kx–Kx–Kx–Kx–Kx–Kx–Kx–Kx–Kx–Kx–Kx–Kx–Kx–Kx–Kx–Kx–Kx–Kx–Kx–Kx–Kx–Kx–Kx–Kx–Kx–Kx–Kxá––á––á––á––á––á––á––á––á––á––á––á––á––á––á––á––á––á––á––á––á––á––á––á––á––á––á––á––á––á––á––á––á––á––á––á––á––á––á––á––á––á––á––á––á––á––á––á––á––á––á––á––á––á––á––á––á––á––á––á––á––á––á––á––á––á––á––á––á––á––á––á––á––á––á––á––á––á––á––á––á––á––á––á––á––á––á––á––ð––ð––ð––ð––ð––ð––ð––ð––¥Kx¥Kx¥Kx¥Kx¥Kx¥Kx¥Kx¥Zx¥Zx¥Zx¥Zx¥Zx¥Zx¥Zx¥Zx¥Zx¥Zx¥Zx¥Zx¥Zx¥Zx¥Zx¥Zx¥Zx¥Zx¥Zx¥Zx¥Zx¥Zx¥Zx¥Zx¥Zx¥Zx¥Zx¥Zx¥Zx¥Zx¥Zx¥Zx¥Zx¥Zx¥Zx´Zx´Zx´Zx´Zx´ix´ix´ix´ix´ix´ix´ix´ix´ix´ix´ix´ix´ix´ix´ix´ix´ix´ix´ix´ix´ix´ix´ix´ix´ix´ix´ix´ix´ix´ix´ix´ix´ix´ix´ix´ix´ix´ix´ix´ix´ix´ix´ix´ix´ix´ix´ix´ix´ix´ix´ix´ix´Zx´Zx´Zx´Zx¥Zx¥Zx¥Zx¥Zx¥Zx¥Zx¥Zx¥Zx¥Zx¥Zx¥Zx¥Zx¥Zx¥Zx¥Zx¥Zx¥Zx¥Zx¥Zx¥Zx¥Zx¥Zx¥Zx¥Zx¥Zx¥Zx¥Zx¥Zx¥Zx¥Zx¥Zx¥Zx¥Zx¥Zx¥Zx¥Kx¥Kx¥Kx¥Kx¥Kx¥Kx¥Kx¥Kx¥Kx¥Kx¥Kx¥Kx¥Kx¥Kx¥Kx¥Kx¥Kx¥Kx¥Kx¥Kx¥Kx¥Kx¥Kx¥Kx¥Kx¥Kx¥Kx¥Kx¥Kx¥Kx¥Kx¥Kx¥Kx¥Kx¥Kx¥Kx¥Kx¥Kx¥Kx¥Kx¥Kx¥Kx¥Kx¥Kx¥Kx¥Kx¥Kx¥Kx¥Kx¥Kx¥Kx¥Kx¥Kx¥Kx¥Kx¥Kx¥Kx¥Kx¥Kx¥Kx¥Kx¥Kx¥Kx¥Kx¥Kx¥Kx¥Kx¥Kx¥Kx¥Kx¥Kx¥Kx¥Kx¥Kx¥Kx¥Kx¥Kx¥Kx¥Kx¥Kx¥Kx¥Kx¥Kx¥Kx¥Kx¥Kx¥Kx¥Kxá––á––á––á––á––á––á––á––á––á––á––á––á––á––á––á––á––á––á––á––á––á––á––ð––ð––ð––ð––ð––ð––ð––ð––ð––ð––ð––ð––ð––ð––ð––ð––ð––ð––ð––ð––ð––ð––ð––ð––ð––ð––ð––ð––ð––ð––ð––ð––ð––ð––ð––ð––ð––ð––ð––ð––ð––ð––ð––ð––ð––ð––ð––ð––ð––ð––ð––ð––ð––ð––ð––ð––ð––ð––ð––ð––ð––ð––ð––ð––ð––ð––ð––ð––ð––ð––ð––¥Kx¥Kx¥Kx¥Kx¥Zx¥Zx¥Zx¥Zx¥Zx¥Zx¥Zx¥Zx¥Zx¥Zx¥Zx¥Zx¥Zx¥Zx¥Zx¥Zx¥Zx¥Zx¥Zx¥Zx¥Zx¥Zx¥Zx¥Zx¥Zx¥Zx´Zx´Zx´Zx´Zx´Zx´Zx´Zx´Zx´Zx´Zx´Zx´Zx´Zx´ix´ix´ix´ix´ix´ix´ix´ix´ix´ix´ix´ix´ix´ix´ix´ix´ix´ix´ix´ix´ix´ix´ix´ix´ix´ix´ix´ix´ix´ix´ix´ix´ix´ix´ix´ix´ix´ix´ix´ix´ix´ix´ix´ix´ix´ix´ix´ix´ix´ix´ix´ix´ix´ix´ix´ix´ix´ix´ix´ix´Zx´Zx´Zx´Zx´Zx´Zx´Zx´Zx´Zx´Zx´Zx´Zx´Zx¥Zx¥Zx¥Zx¥Zx¥Zx¥Zx¥Zx¥Zx¥Zx¥Zx¥Zx¥Zx¥Zx¥Zx¥Zx¥Zx¥Zx¥Zx¥Zx¥Zx¥Zx¥Zx¥Zx¥Zx¥Zx¥Zx¥Kx¥Kx¥Kx¥Kx¥Kx¥Kx¥Kx¥Kx¥Kx¥Kx¥Kx¥Kx¥Kx¥Kx¥Kx¥Kx¥Kx¥Kx¥Kx¥Kx¥Kx¥Kx¥Kx¥Kx¥Kx¥Kx¥Kx¥Kx¥Kx¥Kx¥Kx¥Kx¥Kx¥Kx¥Kx¥Kx¥Kx¥Kx¥Kx¥Kx¥Kx¥Kx¥Kx¥Kx¥Kx¥Kx¥Kx¥Kx¥Kx¥Kx¥Kx¥Kx¥Kx¥Kx¥Kx¥Kx¥Kx¥Kx¥Kx¥Kx¥Kx¥Kx¥Kx¥Kx¥Kx¥Kx¥Kx¥Kx¥Kx¥Kx¥Kx¥Kx¥Kx¥Kx¥Kx¥Kx¥Kx¥Kx¥Kx¥Kx¥Kx¥Kx¥Kx¥Kx¥Kx¥Kx¥Kx¥Kxð––ð––ð––ð––ð––ð––ð––ð––ð––ð––ð––ð––ð––ð––ð––ð––ð––ð––ð––ð––ð––ð––ð––ð––ð––ð––ð––ð––ð––ð––ð––ð––ð––ð––ð––ð––ð––ð––ð––ð––ð––ð––ð––ð––ð––ð––ð––ð––ð––ð––ð––ð––ð––ð––ð––ð––ð––ð––ð––ð––ð––ð––ð––ð––ð––ð––ð––ð––ð––ð––ð––ð––ð––ð––ð––ð––ð––ð––ð––ð––ð––ð––ð––ð––ð––ð––¥Kx¥Kx¥Kx¥Kx¥Zx¥Zx¥Zx¥Zx¥Zx¥Zx¥Zx¥Zx¥Zx¥Zx¥Zx¥Zx¥Zx¥Zx´Zx´Zx´Zx´Zx´Zx´Zx´Zx´Zx´Zx´Zx´Zx´Zx´Zx´Zx´Zx´Zx´Zx´Zx´Zx´Zx´Zx´Zx´Zx´Zx´Zx´Zx´ix´ix´ix´ix´ix´ix´ix´ix´ix´ix´ix´ix´ix´ix´ix´ix´ix´ix´ix´ix´ix´ix´ix´ix´ix´ix´ix´ix´ix´ix´ix´ix´ix´ix´ix´ix´ix´ix´ix´ix´ix´ix´ix´ix´ix´ix´ix´ix´ix´ix´ix´ix´ix´ix´ix´ix´ix´ix´ix´ix´ix´ix´ix´ix´ix´ix´Zx´Zx´Zx´Zx´Zx´Zx´Zx´Zx´Zx´Zx´Zx´Zx´Zx´Zx´Zx´Zx´Zx´Zx´Zx´Zx´Zx´Zx´Zx´Zx´Zx´Zx¥Zx¥Zx¥Zx¥Zx¥Zx¥Zx¥Zx¥Zx¥Zx¥Zx¥Zx¥Zx¥Zx¥Zx¥Kx¥Kx¥Kx¥Kx¥Kx¥Kx¥Kx¥Kx¥Kx¥Kx¥Kx¥Kx¥Kx¥Kx¥Kx¥Kx¥Kx¥Kx¥Kx¥Kx¥Kx¥Kx¥Kx¥Kx¥Kx¥Kx¥Kx¥Kx¥Kx¥Kx¥Kx¥Kx¥Kx¥Kx¥Kx¥Kx¥Kx¥Kx¥Kx¥Kx¥Kx¥Kx¥Kx¥Kx¥Kx¥Kx¥Kx¥Kx¥Kx¥Kx¥Kx¥Kx¥Kx¥Kx¥Kx¥Kx¥Kx¥Kx¥Kx¥Kx¥Kx¥Kx¥Kx¥Kx¥Kx¥Kx¥Kx¥Kx¥Kx¥Kx¥Kx¥Kx¥Kx¥Kx¥Kx¥Kx¥Kx¥Kx¥Kx¥Kx¥Kx¥Kx¥Kx¥Kx¥Kx¥Kx¥Kx¥Kx¥Kx¥Kx¥Kx¥Kx¥Kx¥Kx¥Kx¥Kx¥Kx¥Kx¥Kx¥Kx¥Kx¥Kx¥Kx¥Kx¥Kx¥Kx¥Kx¥Kxð––ð––ð––ð––ð––ð––ð––ð––ð––ð––ð––ð––ð––ð––ð––ð––ð––ð––ð––ð––ð––ð––ð––ð––ð––ð––ð––ð––ð––ð––ð––ð––ð––ð––ð––ð––ð––ð––¥Kx¥Kx¥Kx¥Kx¥Kx¥Kx¥Kx¥Kx¥Kx¥Kx¥Kx¥Kx¥Kx¥Kx¥Kx¥Kx¥Kx´Kx´Kx´Kx´Kx´Kx´Kx´Zx´Zx´Zx´Zx´Zx´Zx´Zx´Zx´Zx´Zx´Zx´Zx´Zx´Zx´Zx´Zx´Zx´Zx´Zx´Zx´Zx´Zx´Zx´Zx´Zx´Zx´Zx´Zx´Zx´Zx´Zx´Zx´Zx´Zx´Zx´Zx´Zx´Zx´Zx´Zx´Zx´Zx´ix´ix´ix´ix´ix´ix´ix´ix´ix´ix´ix´ix´ix´ix´ix´ix´ix´ix´ix´ix´ix´ix´ixÃixÃixÃixÃixÃixÃixÃixÃixÃixÃixÃixÃixÃixÃixÃixÃixÃixÃixÃixÃixÃixÃixÃixÃixÃixÃix´ix´ix´ix´ix´ix´ix´ix´ix´ix´ix´ix´ix´ix´ix´ix´ix´ix´ix´ix´ix´ix´ix´ix´Zx´Zx´Zx´Zx´Zx´Zx´Zx´Zx´Zx´Zx´Zx´Zx´Zx´Zx´Zx´Zx´Zx´Zx´Zx´Zx´Zx´Zx´Zx´Zx´Zx´Zx´Zx´Zx´Zx´Zx´Zx´Zx´Zx´Zx´Zx´Zx´Zx´Zx´Zx´Zx´Zx´Zx´Kx´Kx´Kx´Kx´Kx´Kx¥Kx¥Kx¥Kx¥Kx¥Kx¥Kx¥Kx¥Kx¥Kx¥Kx¥Kx¥Kx¥Kx¥Kx¥Kx¥Kx¥Kx¥Kx¥Kx¥Kx¥Kx¥Kx¥Kx¥Kx¥Kx¥Kx¥Kx¥Kx´Kx´Kx´Kx´Kx´Kx´Kx´Kx´Kx´Kx´Kx´Kx´Kx´Kx´Kx´Kx´Kx´Kx´Kx´Kx´Kx´Kx´Kx´Kx´Kx´Kx´Kx´Kx´Kx´Kx´Kx´Kx´Kx´Kx´Kx´Kx´Kx´Kx´Kx´Kx´Kx´Kx´Kx´Kx´Kx´Kx´Kx´Kx´Kx´Kx´Kx´Kx´Kx´Kx´Kx´Kx´Kx´Kx´Kx´Kx´Kx´Kx´Kx´Kx´Kx´Kx´Kx´Kx´Kx´Kx´Kx´Kx´Kx´Kx´Kxð––ð––ð––ð––ð––ð––ð––ð––ð––ð––ð––ð––ð––ð––ð––ð––ð––ð––ð––ð––ð––ð––ð––ð––ð––ð––ð––ð––´Kx´Kx´Kx´Kx´Kx´Kx´Kx´Kx´Kx´Kx´Kx´Kx´Kx´Kx´Kx´Kx´Kx´Kx´Kx´Kx´Kx´Kx´Kx´Zx´Zx´Zx´Zx´Zx´Zx´Zx´Zx´Zx´Zx´Zx´Zx´Zx´Zx´Zx´Zx´Zx´Zx´Zx´Zx´Zx´Zx´Zx´Zx´Zx´Zx´Zx´Zx´Zx´Zx´Zx´Zx´Zx´Zx´Zx´Zx´Zx´Zx´Zx´Zx´Zx´Zx´Zx´Zx´Zx´ix´ix´ix´ix´ix´ix´ix´ix´ix´ixÃixÃixÃixÃixÃixÃixÃixÃixÃixÃixÃixÃixÃixÃixÃixÃixÃixÃixÃixÃixÃixÃixÃixÃixÃixÃixÃixÃixÃixÃixÃixÃixÃixÃixÃixÃixÃixÃixÃixÃixÃixÃixÃixÃixÃixÃixÃixÃixÃixÃixÃixÃixÃixÃixÃixÃix´ix´ix´ix´ix´ix´ix´ix´ix´ix´ix´Zx´Zx´Zx´Zx´Zx´Zx´Zx´Zx´Zx´Zx´Zx´Zx´Zx´Zx´Zx´Zx´Zx´Zx´Zx´Zx´Zx´Zx´Zx´Zx´Zx´Zx´Zx´Zx´Zx´Zx´Zx´Zx´Zx´Zx´Zx´Zx´Zx´Zx´Zx´Zx´Zx´Zx´Zx´Zx´Zx´Kx´Kx´Kx´Kx´Kx´Kx´Kx´Kx´Kx´Kx´Kx´Kx´Kx´Kx´Kx´Kx´Kx´Kx´Kx´Kx´Kx´Kx´Kx´Kx´Kx´Kx´Kx´Kx´Kx´Kx´Kx´Kx´Kx´Kx´Kx´Kx´Kx´Kx´Kx´Kx´Kx´Kx´Kx´Kx´Kx´Kx´Kx´Kx´Kx´Kx´Kx´Kx´Kx´Kx´Kx´Kx´Kx´Kx´Kx´Kx´Kx´Kx´Kx´Kx´Kx´Kx´Kx´Kx´Kx´Kx´Kx´Kx´Kx´Kx´Kx´Kx´Kx´Kx´Kx´Kx´Kx´Kx´Kx´Kx´Kx´Kx´Kx´Kx´Kx´Kx´Kx´Kx´Kx´Kx´Kx´Kx´Kx´Kx´Kx´Kx´Kx´Kx´Kx´Kx´Kx´Kx´Kx´Kxð––ð––ð––ð––ð––ð––ð––ð––ð––ð––ð––ð––ð––ð––ð––ð––ð––ð––´Kx´Kx´Kx´Kx´Kx´Kx´Kx´Kx´Kx´Kx´Kx´Kx´Kx´Kx´Kx´Kx´Kx´Kx´Kx´Kx´Kx´Kx´Zx´Zx´Zx´Zx´Zx´Zx´Zx´Zx´Zx´Zx´Zx´Zx´Zx´Zx´Zx´Zx´Zx´Zx´Zx´Zx´Zx´Zx´Zx´Zx´Zx´Zx´Zx´Zx´Zx´Zx´Zx´Zx´Zx´Zx´Zx´Zx´Zx´Zx´Zx´Zx´Zx´Zx´Zx´Zx´Zx´Zx´Zx´ZxÃixÃixÃixÃixÃixÃixÃixÃixÃixÃixÃixÃixÃixÃixÃixÃixÃixÃixÃixÃixÃixÃixÃixÃixÃixÃixÃixÃixÃixÃixÃixÃixÃixÃxxÃxxÃxxÃxxÃxxÃxxÃxxÃxxÃxxÃxxÃxxÃxxÃxxÃxxÃxxÃxxÃixÃixÃixÃixÃixÃixÃixÃixÃixÃixÃixÃixÃixÃixÃixÃixÃixÃixÃixÃixÃixÃixÃixÃixÃixÃixÃixÃixÃixÃixÃixÃixÃix´Zx´Zx´Zx´Zx´Zx´Zx´Zx´Zx´Zx´Zx´Zx´Zx´Zx´Zx´Zx´Zx´Zx´Zx´Zx´Zx´Zx´Zx´Zx´Zx´Zx´Zx´Zx´Zx´Zx´Zx´Zx´Zx´Zx´Zx´Zx´Zx´Zx´Zx´Zx´Zx´Zx´Zx´Zx´Zx´Zx´Zx´Zx´Zx´Kx´Kx´Kx´Kx´Kx´Kx´Kx´Kx´Kx´Kx´Kx´Kx´Kx´Kx´Kx´Kx´Kx´Kx´Kx´Kx´Kx´Kx´Kx´Kx´Kx´Kx´Kx´Kx´Kx´Kx´Kx´Kx´Kx´Kx´Kx´Kx´Kx´Kx´Kx´Kx´Kx´Kx´Kx´Kx´Kx´Kx´Kx´Kx´Kx´Kx´Kx´Kx´Kx´Kx´Kx´Kx´Kx´Kx´Kx´Kx´Kx´Kx´Kx´Kx´Kx´Kx´Kx´Kx´Kx´Kx´Kx´Kx´Kx´Kx´Kx´Kx´Kx´Kx´Kx´Kx´Kx´Kx´Kx´Kx´Kx´Kx´Kx´Kx´Kx´Kx´Kx´Kx´Kx´Kx´Kx´Kx´Kx´Kx´Kx´Kx´Kx´Kx´Kx´Kx´Kx´Kx´Kx´Kx´Kx´Kx´Kx´Kx´Kx´Kx´Kx´Kx´Kx´Kx´Kx´Kx´Kx´Kx´Kx´Kx´Kx´Kx´Kx´Kx´Kx´Kx´Kx´Kx´Kx´Kx´Kx´Kx´Zx´Zx´Zx´Zx´Zx´Zx´Zx´Zx´Zx´Zx´Zx´Zx´Zx´Zx´Zx´Zx´Zx´Zx´Zx´Zx´Zx´Zx´Zx´Zx´Zx´Zx´Zx´Zx´Zx´Zx´Zx´Zx´Zx´Zx´Zx´Zx´Zx´ZxÃZxÃZxÃZxÃZxÃZxÃZxÃZxÃZxÃZxÃZxÃZxÃZxÃZxÃixÃixÃixÃixÃixÃixÃixÃixÃixÃixÃixÃixÃixÃixÃixÃixÃixÃixÃixÃixÃixÃixÃixÃixÃixÃixÃixÃixÃixÃixÃxxÃxxÃxxÃxxÃxxÃxxÃxxÃxxÃxxÃxxÃxxÃxxÃxxÃxxÃxxÃxxÃxxÃxxÃxxÃxxÃxxÃxxÃxxÃxxÃxxÃxxÃxxÃxxÃixÃixÃixÃixÃixÃixÃixÃixÃixÃixÃixÃixÃixÃixÃixÃixÃixÃixÃixÃixÃixÃixÃixÃixÃixÃixÃixÃixÃixÃixÃZxÃZxÃZxÃZxÃZxÃZxÃZxÃZxÃZxÃZxÃZxÃZxÃZx´Zx´Zx´Zx´Zx´Zx´Zx´Zx´Zx´Zx´Zx´Zx´Zx´Zx´Zx´Zx´Zx´Zx´Zx´Zx´Zx´Zx´Zx´Zx´Zx´Zx´Zx´Zx´Zx´Zx´Zx´Zx´Zx´Zx´Zx´Zx´Zx´Zx´Zx´Kx´Kx´Kx´Kx´Kx´Kx´Kx´Kx´Kx´Kx´Kx´Kx´Kx´Kx´Kx´Kx´Kx´Kx´Kx´Kx´Kx´Kx´Kx´Kx´Kx´Kx´Kx´Kx´Kx´Kx´Kx´Kx´Kx´Kx´Kx´Kx´Kx´Kx´Kx´Kx´Kx´Kx´Kx´Kx´Kx´Kx´Kx´Kx´Kx´Kx´Kx´Kx´Kx´Kx´Kx´Kx´Kx´Kx´Kx´Kx´Kx´Kx´Kx´Kx´Kx´Kx´Kx´Kx´Kx´Kx´Kx´Kx´Kx´Kx´Kx´Kx´Kx´Kx´Kx´Kx´Kx´Kx´Kx´Kx´Kx´Kx´Kx´Kx´Kx´Kx´Kx´Kx´Kx´Kx´Kx´Kx´Kx´Kx´Kx´Kx´Kx´Kx´Kx´Kx´Kx´Kx´Kx´Kx´Kx´Kx´Kx´Kx´Kx´Kx´Kx´Kx´Kx´Kx´Kx´Kx´Kx´Kx´Kx´Zx´Zx´Zx´Zx´Zx´Zx´Zx´Zx´Zx´Zx´Zx´Zx´Zx´Zx´Zx´Zx´Zx´ZxÃZxÃZxÃZxÃZxÃZxÃZxÃZxÃZxÃZxÃZxÃZxÃZxÃZxÃZxÃZxÃZxÃZxÃZxÃZxÃZxÃZxÃZxÃZxÃZxÃZxÃZxÃZxÃZxÃZxÃZxÃZxÃZxÃZxÃZxÃZxÃZxÃZxÃZxÃixÃixÃixÃixÃixÃixÃixÃixÃixÃixÃixÃixÃixÃixÃixÃixÃixÃixÃixÃixÃixÃixÃixÃixÃixÃixÃixÃixÃxxÃxxÃxxÃxxÃxxÃxxÃxxÃxxÃxxÃxxÃxxÒxxÒxxÒxxÒxxÒxxÒxxÒxxÒxxÒxxÒxxÒxxÒxxÒxxÒxxÃxxÃxxÃxxÃxxÃxxÃxxÃxxÃxxÃxxÃxxÃxxÃixÃixÃixÃixÃixÃixÃixÃixÃixÃixÃixÃixÃixÃixÃixÃixÃixÃixÃixÃixÃixÃixÃixÃixÃixÃixÃixÃixÃZxÃZxÃZxÃZxÃZxÃZxÃZxÃZxÃZxÃZxÃZxÃZxÃZxÃZxÃZxÃZxÃZxÃZxÃZxÃZxÃZxÃZxÃZxÃZxÃZxÃZxÃZxÃZxÃZxÃZxÃZxÃZxÃZxÃZxÃZxÃZxÃZxÃZx´Zx´Zx´Zx´Zx´Zx´Zx´Zx´Zx´Zx´Zx´Zx´Zx´Zx´Zx´Zx´Zx´Zx´Zx´Kx´Kx´Kx´Kx´Kx´Kx´Kx´Kx´Kx´KxÃKxÃKxÃKxÃKxÃKxÃKxÃKxÃKxÃKxÃKxÃKxÃKxÃKxÃKxÃKxÃKxÃKxÃKxÃKxÃKxÃKxÃKxÃKxÃKxÃKxÃKxÃKxÃKxÃKxÃKxÃKxÃKxÃKxÃKxÃKxÃKxÃKxÃKxÃKxÃKxÃKxÃKxÃKxÃKxÃKxÃKxÃKxÃKxÃKxÃKxÃKxÃKxÃKxÃKxÃKxÃKxÃKxÃKxÃKxÃKxÃKxÃKxÃKxÃKxÃKxÃKxÃKxÃKxÃKxÃKxÃKxÃKxÃKxÃKxÃKxÃKxÃKxÃKxÃKxÃKxÃKxÃKxÃKxÃKxÃKxÃKxÃKxÃKxÃKxÃKxÃKxÃKxÃKxÃKxÃKxÃKxÃZxÃZxÃZxÃZxÃZxÃZxÃZxÃZxÃZxÃZxÃZxÃZxÃZxÃZxÃZxÃZxÃZxÃZxÃZxÃZxÃZxÃZxÃZxÃZxÃZxÃZxÃZxÃZxÃZxÃZxÃZxÃZxÃZxÃZxÃZxÃZxÃZxÃZxÃZxÃZxÃZxÃZxÃZxÃZxÃZxÃZxÃZxÃZxÃZxÃZxÃZxÃZxÃZxÃZxÃZxÃZxÃZxÃZxÃZxÃZxÃZxÃZxÃZxÃixÃixÃixÃixÃixÃixÃixÃixÃixÃixÃixÃixÃixÃixÃixÃixÃixÃixÃixÃixÃixÃixÃixÃixÃixÒixÒixÒixÒxxÒxxÒxxÒxxÒxxÒxxÒxxÒxxÒxxÒxxÒxxÒxxÒxxÒxxÒxxÒxxÒxxÒxxÒxxÒxxÒxxÒxxð¥–ð¥–ð¥–ð¥–ð¥–ð¥–ð¥–ð¥–ð¥–ð¥–ð¥–ð¥–ð¥–ð¥–ÒxxÒxxÒxxÒxxÒxxÒxxÒixÒixÒixÃixÃixÃixÃixÃixÃixÃixÃixÃixÃixÃixÃixÃixÃixÃixÃixÃixÃixÃixÃixÃixÃixÃixÃixÃixÃZxÃZxÃZxÃZxÃZxÃZxÃZxÃZxÃZxÃZxÃZxÃZxÃZxÃZxÃZxÃZxÃZxÃZxÃZxÃZxÃZxÃZxÃZxÃZxÃZxÃZxÃZxÃZxÃZxÃZxÃZxÃZxÃZxÃZxÃZxÃZxÃZxÃZxÃZxÃZxÃZxÃZxÃZxÃZxÃZxÃZxÃZxÃZxÃZxÃZxÃZxÃZxÃZxÃZxÃZxÃZxÃZxÃZxÃZxÃZxÃZxÃZxÃZxÃKxÃKxÃKxÃKxÃKxÃKxÃKxÃKxÃKxÃKxÃKxÃKxÃKxÃKxÃKxÃKxÃKxÃKxÃKxÃKxÃKxÃKxÃKxÃKxÃKxÃKxÃKxÃKxÃKxÃKxÃKxÃKxÃKxÃKxÃKxÃKxÃKxÃKxÃKxÃKxÃKxÃKxÃKxÃKxÃKxÃKxÃKxÃKxÃKxÃKxÃKxÃKxÃKxÃKxÃKxÃKxÃKxÃKxÃKxÃKxÃKxÃKxÃKxÃKxÃKxÃKxÃKxÃKxÃKxÃKxÃZxÃZxÃZxÃZxÃZxÃZxÃZxÃZxÃZxÃZxÃZxÃZxÃZxÃZxÃZxÃZxÃZxÃZxÃZxÃZxÃZxÃZxÃZxÃZxÃZxÃZxÃZxÃZxÃZxÃZxÃZxÃZxÃZxÃZxÃZxÃZxÃZxÃZxÃZxÃZxÃZxÃZxÃZxÃZxÃZxÃZxÃZxÃZxÃZxÃZxÃZxÃZxÃZxÃZxÃZxÃZxÃZxÃZxÃZxÃZxÃZxÃZxÃZxÃZxÃZxÃZxÃZxÃZxÃZxÃZxÃZxÃZxÃZxÃZxÃZxÃZxÃZxÃZxÃZxÃZxÃZxÃZxÃZxÃZxÃZxÃixÃixÃixÃixÃixÃixÃixÃixÃixÃixÃixÃixÃixÃixÃixÃixÃixÃixÃixÒixÒixÒixÒixÒixÒixÒixÒixÒixÒxxÒxxÒxxÒxxÒxxÒxxÒxxÒxxÒxxÒxxÒxxÒxxÒxxÒxxÒxxÒxxÒxxÒxxÒxxÒxxÒxxÒxxð¥–ð¥–ð¥–ð¥–ð¥–ð¥–ð¥–ð¥–ð¥–ð¥–ð¥–ð¥–ð¥–ð¥–ð¥–ð¥–ð¥–ð¥–ð¥–ð¥–ð¥–ð¥–ð¥–ð––ÒxxÒxxÒxxÒxxÒixÒixÒixÒixÒixÒixÒixÒixÒixÃixÃixÃixÃixÃixÃixÃixÃixÃixð––ð––ð––ð––ð––ð––ð––ð––ð––ð––ð––ð––ð––ð––ð––ÃZxÃZxÃZxÃZxÃZxÃZxÃZxÃZxÃZxÃZxÃZxÃZxÃZxÃZxÃZxÃZxÃZxÃZxÃZxÃZxÃZxÃZxÃZxÃZxÃZxÃZxÃZxÃZxÃZxÃZxÃZxÃZxÃZxÃZxÃZxÃZxÃZxÃZxÃZxÃZxÃZxÃZxÃZxÃZxÃZxÃZxÃZxÃZxÃZxÃZxÃZxÃZxÃZxÃZxÃZxÃZxÃZxÃZxÃZxÃZxÃZxÃZxÃZxÃZxÃZxÃZxÃZxÃZxÃZxÃZxÃZxÃZxÃZxÃZxÃZxÃZxÃZxÃZxÃZxÃZxÃZxÃZxÃZxÃZxÃZxÃZxÃZxÃZxÃZxÃZxÃZxÃZxÃZxÃZxÃZxÃZxÃZxÃZxÃZxÃZxÃZxÃZxÃZxÃZxÃZxÃZxÃZxÃZxÃZxÃZxÃZxÃZxÃZxÃZxÃZxÃZxÃZxÃZxÃZxÃZxÃZxÃZxÃZxÃZxÃZxÃZxÃZxÃZxÃZxÃZxÃZxÃZxÃZxÃZxÃZxÃZxÃZxÃZxÃZxÃZxÃZxÃZxÃZxÃZxÃZxÃZxÃZxÃZxÃZxÃZxÃZxÃZxÃZxÃZxÃZxÃZxÃZxÃZxÃZxÃZxÃZxÃZxÃZxÃZxÃZxÃZxÃZxÃZxÃZxÃZxÃZxÃZxÃZxÃZxÃZxÃZxÃZxÃZxÃZxÃZxÃZxÃZxÃZxÃZxÃZxÃZxÃZxÃZxÃZxÃZxÃZxÃZxÃZxÃZxÃZxÃZxÃZxÃZxÃZxÃZxÃZxÃZxÃZxÃZxÃixÃixÃixÃixÃixÃixÃixÃixÃixÃixÃixÃixÃixÃixÃixÃixÃixÒixÒixÒixÒixÒixÒixÒixÒixÒixÒixÒixÒixÒxxÒxxÒxxÒxxÒxxÒxxÒxxÒxxÒxxÒxxÒxxÒxxÒxxÒxxÒxxÒxxÒxxÒxxÒxxÒxxÒxxÒxxð¥–ð¥–ð¥–ð¥–ð¥–ð¥–ð¥–ð¥–ð¥–ð¥–ð¥–ð¥–ð¥–ð¥–ð¥–ð¥–ð¥–ð¥–ð¥–ð¥–ð¥–ð¥–ð¥–ð¥–ð¥–ð¥–ð¥–ð¥–ð¥–ð¥–ð¥–ð¥–ð––ð––ð––ð––ð––ð––ð––ð––ð––ð––ð––ð––ð––ð––ð––ð––ð––ð––ð––ð––ð––ð––ð––ð––ð––ð––ð––ð––ð––ð––ð––ð––ð––ð––ð––ð––ÃZxÃZxÃZxÃZxÃZxÃZxÃZxÃZxÃZxÃZxÃZxÃZxÃZxÃZxÃZxÃZxÃZxÃZxÃZxÃZxÃZxÃZxÃZxÃZxÃZxÃZxÃZxÃZxÃZxÃZxÃZxÃZxÃZxÃZxÃZxÃZxÃZxÃZxÃZxÃZxÃZxÃZxÃZxÃZxÃZxÃZxÃZxÃZxÃZxÃZxÃZxÃZxÃZxÃZxÃZxÃZxÃZxÃZxÃZxÃZxÃZxÃZxÃZxÃZxÃZxÃZxÃZxÃZxÃZxÃZxÃZxÃZxÃZxÃZxÃZxÃZxÃZxÃZxÃZxÃZxÃZxÃZxÃZxÃZxÃZxÃZxÃZxÃZxÃZxÃZxÃZxÃZxÃZxÃZxÃZxÃZxÃZxÃZxÃZxÃZxÃZxÃZxÃZxÃZxÃZxÃZxÃZxÃZxÃZxÃZxÃZxÃZxÃZxÃZxÃZxÃZxÃZxÃZxÃZxÃZxÃZxÃZxÃZxÃZxÃZxÃZxÃZxÃZxÃZxÃZxÃZxÃZxÃZxÃZxÃZxÃZxÃZxÃZxÃZxÃZxÃZxÃZxÃZxÃZxÃZxÃZxÃZxÃZxÃZxÃZxÃZxÃZxÃZxÃZxÃZxÃZxÃZxÃZxÃZxÃZxÃZxÃZxÃZxÃZxÃZxÃZxÃZxÃZxÃZxÃZxÃZxÃZxÃZxÃZxÃZxÃZxÃZxÃZxÃZxÃZxÃZxÃZxÃZxÃZxÃZxÃZxÃZxÃZxÃZxÃZxÃZxÃZxÃZxÃZxÃZxÃixÃixÃixÃixÃixÃixÃixÃixÃixÃixÃixÃixÃixÃixÒixÒixÒixÒixÒixÒixÒixÒixÒixÒixÒixÒixÒixÒixÒixÒixÒixÒxxÒxxÒxxÒxxÒxxÒxxÒxxÒxxÒxxÒxxÒxxÒxxÒxxÒxxÒxxÒxxÒxxÒxxÒxxÒxxÒxxÒxxÒxxð¥–ð¥–ð¥–ð¥–ð¥–ð¥–ð¥–ð¥–ð¥–ð¥–ð¥–ð¥–ð¥–ð¥–ð¥–ð¥–ð¥–ð¥–ð¥–ð¥–ð¥–ð¥–ð¥–ð¥–ð¥–ð¥–ð¥–ð¥–ð¥–ð¥–ð¥–ð¥–ð¥–ð¥–ð¥–ð¥–ð¥–ð¥–ð¥–ð––ð––ð––ð––ð––ð––ð––ð––ð––ð––ð––ð––ð––ð––ð––ð––ð––ð––ð––ð––ð––ð––ð––ð––ð––ð––ð––ð––ð––ð––ð––ð––ð––ð––ÃixÃZxÃZxÃZxÃZxÃZxÃZxÃZxÃZxÃZxÃZxÃZxÃZxÃZxÃZxÃZxÃZxÃZxÃZxÃZxÃZxÃZxÃZxÃZxÃZxÃZxÃZxÃZxÃZxÃZxÃZxÃZxÃZxÃZxÃZxÃZxÃZxÃZxÃZxÃZxÃZxÃZxÃZxÃZxÃZxÃZxÃZxÃZxÃZxÃZxÃZxÃZxÃZxÃZxÃZxÃZxÃZxÃZxÃZxÃZxÃZxÃZxÃZxÃZxÃZxÃZxÃZxÃZxÃZxÃZxÃZxÃZxÃZxÃZxÃZxÃZxÃZxÃZxÃZxÃZxÃZx--ÃZxÃZxÃZxÃZxÃZxÃZxÃZxÃZxÃZxÃZxÃZxÃZxÃZxÃZxÃZxÃZxÃZxÃZxÃZxÃZxÃZxÃZxÃZxÃZxÃZxÃZxÃZxÃZxÃZxÃZxÃZxÃZxÃZxÃZxÃZxÃZxÃZxÃZxÃZxÃZxÃZxÃZxÃZxÃZxÃZxÃZxÃZxÃZxÃZxÃZxÃZxÃZxÃZxÃZxÃZxÃZxÃZxÃZxÃZxÃZxÃZxÃZxÃZxÃZxÃZxÃZxÃZxÃZxÃZxÃZxÃZxÃZxÃZxÃZxÃZxÃZxÃZxÃZxÃZxÃZxÃZxÃZxÃZxÃZxÃZxÃZxÃZxÃZxÃZxÃZxÃZxÃZxÃZxÃZxÃZxÃZxÃZxÃZxÃZxÃZxÃZxÃZxÃixÃixÃixÃixÃixÃixÃixÃixÃixÃixÃixÃixÒixÒixÒixÒixÒixÒixÒixÒixÒixÒixÒixÒixÒixÒixÒixÒixÒixÒixÒixÒixÒixÒixÒixÒxxÒxxÒxxÒxxÒxxÒxxÒxxÒxxÒxxÒxxÒxxÒxxÒxxÒxxÒxxÒxxÒxxÒxxÒxxÒxxÒxxÒxxÒxxÒxxð¥–ð¥–ð¥–ð¥–ð¥–ð¥–ð¥–ð¥–ð¥–ð¥–ð¥–ð¥–ð¥–ð¥–ð¥–ð¥–ð¥–ð¥–ð¥–ð¥–ð¥–ð¥–ð¥–ð¥–ð¥–ð¥–ð¥–ð¥–ð¥–ð¥–ð¥–ð¥–ð¥–ð¥–ð¥–ð¥–ð¥–ð¥–ð¥–ð¥–ð¥–ð¥–ð¥–ð¥–ð¥–ð¥–ð––ð––ð––ð––ð––ð––ð––ð––ð––ð––ð––ð––ð––ð––ð––ð––ð––ð––ð––ð––ð––ð––ð––ð––ð––ð––ð––ð––ð––ð––ð––ÃixÃixÃixÃixÃixÃixÃixÃixÃZxÃZxÃZxÃZxÃZxÃZxÃZxÃZxÃZxÃZxÃZxÃZxÃZxÃZxÃZxÃZxÃZxÃZxÃZxÃZxÃZxÃZxÃZxÃZxÃZxÃZxÃZxÃZxÃZxÃZxÃZxÃZxÃZxÃZxÃZxÃZxÃZxÃZxÃZxÃZxÃZxÃZxÃZxÃZxÃZxÃZxÃZxÃZxÃZxÃZxÃZxÃZxÃZxÃZxÃZxÃZxÃZxÃZxÃZxÃZxÃZxÃZxÃZxÃZxÃZxÃZxÃZxÃZxÃZxÃZxÃZx----ÃZxÃZxÃZxÃZxÃZxÃZxÃZxÃZxÃZxÃZxÃZxÃZxÃZxÃZxÃZxÃZxÃZxÃZxÃZxÃZxÃZxÃZxÃZxÃZxÃZxÃZxÃZxÃZxÃZxÃZxÃZxÃZxÃZxÃZxÃZxÃZxÃZxÃZxÃZxÃZxÃZxÃZxÃZxÃZxÃZxÃZxÃZxÃZxÃZxÃZxÃZxÃZxÃZxÃZxÃZxÃZxÃZxÃZxÃZxÃZxÃZxÃZxÃZxÃZxÃZxÃZxÃZxÃZxÃZxÃZxÃZxÃZxÃZxÃZxÃZxÃZxÃZxÃZxÃZxÃZxÃZxÃZxÃZxÃZxÃZxÃZxÃZxÃZxÃZxÃZxÃZxÃZxÃixÃixÃixÃixÃixÃixÃixÃixÒixÒixÒixÒixÒixÒixÒixÒixÒixÒixÒixÒixÒixÒixÒixÒixÒixÒixÒixÒixÒixÒixÒixÒixÒixÒixÒixÒixÒixÒixÒixÒixÒxxÒxxÒxxÒxxÒxxÒxxÒxxÒxxÒxxÒxxÒxxÒxxÒxxÒxxÒxxÒxxÒxxÒxxÒxxÒxxÒxxÒxxÒxxÒxxÒ‡xÒ‡xð¥–ð¥–ð¥–ð¥–ð¥–ð¥–ð¥–ð¥–ð¥–ð¥–ð¥–ð¥–ð¥–ð¥–ð¥–ð¥–ð¥–ð¥–ð¥–ð¥–ð¥–ð¥–ð¥–ð¥–ð¥–ð¥–ð¥–ð¥–ð¥–ð¥–ð¥–ð¥–ð¥–ð¥–ð¥–ð¥–ð¥–ð¥–ð¥–ð¥–ð¥–ð¥–ð¥–ð¥–ð¥–ð¥–ð¥–ð¥–ð¥–ð¥–ð¥–ð¥–ð––ð––ð––ð––ð––ð––ð––ð––ð––ð––ð––ð––ð––ð––ð––ð––ð––ð––ð––ð––ð––ð––ð––ÒixÒixÒixÒixÒixÒixÒixÒixÒixÒixÒixÒixÒixÃixÃixÃixÃixÃixÃixÃixÃixÃZxÃZxÃZxÃZxÃZxÃZxÃZxÃZxÃZxÃZxÃZxÃZxÃZxÃZxÃZxÃZxÃZxÃZxÃZxÃZxÃZxÃZxÃZxÃZxÃZxÃZxÃZxÃZxÃZxÃZxÃZxÃZxÃZxÃZxÃZxÃZxÃZxÃZxÃZxÃZxÃZxÃZxÃZxÃZxÃZxÃZxÃZxÃZxÃZxÃZxÃZxÃZxÃZxÃZxÃZxÃZxÃZxÃZxÃZxÃZxÃZx------ÃZxÃZxÃZxÃZxÃZxÃZxÃZxÃZxÃZxÃZxÃZxÃZxÃZxÃZxÃZxÃZxÃZxÃZxÃZxÃZxÃZxÃZxÃZxÃZxÃZxÃZxÃZxÃZxÃZxÃZxÃZxÃZxÃZxÃZxÃZxÃZxÃZxÃZxÃZxÃZxÃZxÃZxÃZxÃZxÃZxÃZxÃZxÃZxÃZxÃZxÃZxÃZxÃZxÃZxÃZxÃZxÃZxÃZxÃZxÃZxÃZxÃZxÃZxÃZxÃZxÃZxÃZxÃZxÃZxÃZxÃZxÃZxÃZxÃZxÃZxÒZxÒZxÒZxÒZxÒixÒixÒixÒixÒixÒixÒixÒixÒixÒixÒixÒixÒixÒixÒixÒixÒixÒixÒixÒixÒixÒixÒixÒixÒixÒixÒixÒixÒixÒixÒixÒixÒixÒixÒixÒixÒixÒixÒixÒixÒixÒixÒixÒixÒixÒixÒixÒixÒxxÒxxÒxxÒxxÒxxÒxxÒxxÒxxÒxxÒxxÒxxÒxxÒxxÒxxÒxxÒxxÒxxÒxxÒxxÒxxÒxxÒxxÒxxÒxxÒ‡xÒ‡xÒ‡xÒ‡xÒ‡xð¥–ð¥–ð¥–ð¥–ð¥–ð¥–ð¥–ð¥–ð¥–ð¥–ð¥–ð¥–ð¥–ð¥–ð¥–ð¥–ð¥–ð¥–ð¥–ð¥–ð¥–ð¥–ð¥–ð¥–ð¥–ð¥–ð¥–ð¥–ð¥–ð¥–ð¥–ð¥–ð¥–ð¥–ð¥–ð¥–ð¥–ð¥–ð¥–ð¥–ð¥–ð¥–ð¥–ð¥–ð¥–ð¥–ð¥–ð¥–ð¥–ð¥–ð¥–ð¥–ð¥–ð¥–ð¥–ð¥–ð––ð––ð––ð––ð––ð––ð––ð––ð––ð––ð––ð––ð––ÒixÒixÒixÒixÒixÒixÒixÒixÒixÒixÒixÒixÒixÒixÒixÒixÒixÒixÒixÒixÒixÒixÒixÒixÒixÒixÒixÒixÒixÒixÒixÒixÒixÒixÒixÒixÒixÒixÒixÒixÒZxÒZxÒZxÒZxÃZxÃZxÃZxÃZxÃZxÃZxÃZxÃZxÃZxÃZxÃZxÃZxÃZxÃZxÃZxÒZiÒZiÒZiÒZiÒZiÒZiÒZiÒZiÒZiÒZiÒZiÒZiÒZiÒZiÒZiÒZiÒZiÒZiÒZiÒZiÒZiÒZiÒZiÒZiÒZiÒZiÒZiÒZiÒZi--------ÒZiÒZiÒZiÒZiÒZiÒZiÒZiÒZiÒZiÒZiÒZiÒZiÒZiÒZiÒZiÒZiÒZiÒZiÒZiÒZiÒZiÒZiÒZiÒZiÒZiÒZiÒZiÒZiÒZiÒZiÒZiÒZiÒZiÒZiÒZiÒZiÒZiÒZiÒZiÒZiÒZiÒZiÒZiÒZiÒZiÒZiÒZiÒZiÒZiÒZiÒZiÒZiÒZiÒZiÒZiÒZiÒZiÒZiÒZiÒiiÒiiÒiiÒiiÒiiÒiiÒiiÒiiÒiiÒiiÒiiÒiiÒixÒixÒixÒixÒixÒixÒixÒixÒixÒixÒixÒixÒixÒixÒixÒixÒixÒixÒixÒixÒixÒixÒixÒixÒixÒixÒixÒixÒixÒixÒixÒixÒixÒixÒixÒixÒixÒixÒixÒixÒixÒixÒixÒixÒixÒixÒixÒixÒixÒixÒixÒxxÒxxÒxxÒxxÒxxÒxxÒxxÒxxÒxxÒxxÒxxÒxxÒxxÒxxÒxxÒxxÒxxÒxxÒxxÒxxÒxxÒxxÒxxÒxxÒ‡xÒ‡xÒ‡xÒ‡xÒ‡xÒ‡xÒ‡xá‡xá‡xá‡xá‡xá‡xð¥–ð¥–ð¥–ð¥–ð¥–ð¥–ð¥–á‡xá‡xá‡xá‡xá‡xá‡xá‡xá‡xá‡xá‡xá‡xá‡xá‡xá‡xá‡xá‡xð¥–ð¥–ð¥–ð¥–ð¥–ð¥–ð¥–ð¥–ð¥–ð¥–ð¥–ð¥–ð¥–ð¥–ð¥–ð¥–ð¥–ð¥–ð¥–ð¥–ð¥–ð¥–ð¥–ð¥–ð¥–ð¥–ð¥–ð¥–ð¥–ð¥–ð¥–ð¥–ð¥–ð¥–ð¥–ð––ð––ð––ÒxxÒixÒixÒixÒixÒixÒixÒixÒixÒixÒixÒixÒixÒixÒixÒixÒixÒixÒixÒixÒixÒixÒixÒixÒixÒixÒixÒixÒixÒixÒixÒixÒixÒixÒixÒixÒixÒixÒixÒixÒixÒixÒixÒixÒixÒixÒixÒixÒixÒixÒixÒixÒiiÒiiÒiiÒiiÒiiÒiiÒiiÒiiÒiiÒiiÒiiÒiiÒZiÒZiÒZiÒZiÒZiÒZiÒZiÒZiÒZiÒZiÒZiÒZiÒZiÒZiÒZiÒZiÒZiÒZiÒZiÒZiÒZiÒZiÒZiÒZiÒZiÒZiÒZiÒZiÒZi--------ÒZiÒZiÒZiÒZiÒZiÒZiÒZiÒiiÒiiÒiiÒiiÒiiÒiiÒiiÒiiÒiiÒiiÒiiÒiiÒiiÒiiÒiiÒiiÒiiÒiiÒiiÒiiÒiiÒiiÒiiÒiiÒiiÒiiÒiiÒiiÒiiÒiiÒiiÒiiÒiiÒiiÒiiÒiiÒiiÒiiÒiiÒiiÒiiÒiiÒiiÒiiÒiiÒiiÒiiÒiiÒiiÒiiÒiiÒiiÒiiÒiiÒiiÒiiÒiiÒiiÒiiÒiiÒiiÒiiÒiiÒiiÒiiÒiiÒiiÒiiÒiiÒiiÒiiÒiiÒiiÒiiÒiiÒiiÒiiÒiiÒiiÒiiÒiiÒiiÒiiÒiiÒiiÒiiÒiiÒiiÒiiÒiiÒiiÒiiÒixÒixÒixÒixÒixÒixÒixÒixÒixÒixÒixÒixÒixÒixÒixÒixÒixÒixÒxxÒxxÒxxÒxxÒxxÒxxÒxxÒxxÒxxÒxxÒxxÒxxÒxxÒxxÒxxÒxxÒxxÒxxÒxxÒxxÒxxÒxxÒxxÒxxÒxxÒxxÒ‡xÒ‡xÒ‡xá‡xá‡xá‡xá‡xá‡xá‡xá‡xá‡xá‡xá‡xá‡xá‡xá‡xá‡xá‡xá‡xá‡xá‡xá‡xá‡xá‡xá‡xá‡xá‡xá‡xá‡xá‡xá‡xá‡xá‡xá‡xá‡xá‡xá‡xá‡xá‡xá‡xá‡xá‡xá‡xá‡xð¥–ð¥–ð¥–ð¥–ð¥–ð¥–ð¥–ð¥–ð¥–ð¥–ð¥–ð¥–ð¥–ð¥–ð¥–ð¥–ð¥–ð¥–ð¥–ð¥–ð¥–ð¥–ð¥–ð¥–ð¥–ð¥–ð¥–ÒxxÒxxÒxxÒxxÒxxÒxxÒxxÒxxÒxxÒxxÒxxÒixÒixÒixÒixÒixÒixÒixÒixÒixÒixÒixÒixÒixÒixÒixÒixÒixÒixÒiiÒiiÒiiÒiiÒiiÒiiÒiiÒiiÒiiÒiiÒiiÒiiÒiiÒiiÒiiÒiiÒiiÒiiÒiiÒiiÒiiÒiiÒiiÒiiÒiiÒiiÒiiÒiiÒiiÒiiÒiiÒiiÒiiÒiiÒiiÒiiÒiiÒiiÒiiÒiiÒiiÒiiÒiiÒiiÒiiÒiiÒiiÒiiÒiiÒiiÒiiÒiiÒiiÒiiÒiiÒiiÒiiÒiiÒiiÒiiÒiiÒiiÒiiÒiiÒiiÒiiÒiiÒii----------ÒiiÒiiÒiiÒiiÒiiÒiiÒiiÒiiÒiiÒiiÒiiÒiiÒiiÒiiÒiiÒiiÒiiÒiiÒiiÒiiÒiiÒiiÒiiÒiiÒiiÒiiÒiiÒiiÒiiÒiiÒiiÒiiÒiiÒiiÒiiÒiiÒiiÒiiÒiiÒiiÒiiÒiiÒiiÒiiÒiiÒiiÒiiÒiiÒiiÒiiÒiiÒiiÒiiÒiiÒiiÒiiÒiiÒiiÒiiÒiiÒiiÒiiÒiiÒiiÒiiÒiiÒiiÒiiÒiiÒiiÒiiÒiiÒiiÒiiÒiiÒiiÒiiÒiiÒiiÒiiÒiiÒiiÒiiÒiiÒiiÒiiÒiiÒiiÒiiÒiiÒiiÒiiÒiiÒiiÒiiÒiiÒiiÒiiÒiiÒiiÒiiÒiiÒiiÒiiÒiiÒiiÒiiÒiiÒiiÒiiÒxiÒxiÒxxÒxxÒxxÒxxÒxxÒxxÒxxÒxxÒxxÒxxÒxxÒxxÒxxÒxxÒxxÒxxÒxxÒxxÒxxÒxxÒxxÒxxÒxxÒxxÒxxÒxxÒ‡xá‡xá‡xá‡xá‡xá‡xá‡xá‡xá‡xá‡xá‡xá‡xá‡xá‡xá‡xá‡xá‡xá‡xá‡xá‡xá‡xá‡xá‡xá–xá–xá–xá–xá–xá–xá–xá–xá–xá–xá–xá–xá–xá–xá–xá–xá–xá–xá‡xá‡xá‡xá‡xá‡xá‡xá‡xá‡xá‡xá‡xá‡xá‡xð¥–ð¥–ð¥–ð¥–ð¥–ð¥–ð¥–ð¥–ð¥–ð¥–ð¥–ð¥–ð¥–ð¥–ð¥–ð¥–ð¥–ð¥–ÒxxÒxxÒxxÒxxÒxxÒxxÒxxÒxxÒxxÒxxÒxxÒxxÒxxÒxxÒxxÒxxÒxxÒxxÒxxÒxiÒxiÒiiÒiiÒiiÒiiÒiiÒiiÒiiÒiiÒiiÒiiÒiiÒiiÒiiÒiiÒiiÒiiÒiiÒiiÒiiÒiiÒiiÒiiÒiiÒiiÒiiÒiiÒiiÒiiÒiiÒiiÒiiÒiiÒiiÒiiÒiiÒiiÒiiÒiiÒiiÒiiÒiiÒiiÒiiÒiiÒiiÒiiÒiiÒiiÒiiÒiiÒiiÒiiÒiiÒiiÒiiÒiiÒiiÒiiÒiiÒiiÒiiÒiiÒiiÒiiÒiiÒiiÒiiÒiiÒiiÒiiÒiiÒiiÒiiÒiiÒiiÒiiÒiiÒiiÒii------------ÒiiÒiiÒiiÒiiÒiiÒiiÒiiÒiiÒiiÒiiÒiiÒiiÒiiÒiiÒiiÒiiÒiiÒiiÒiiÒiiÒiiÒiiÒiiÒiiÒiiÒiiÒiiÒiiÒiiÒiiÒiiÒiiÒiiÒiiÒiiÒiiÒiiÒiiÒiiÒiiÒiiÒiiÒiiÒiiÒiiÒiiÒiiÒiiÒiiÒiiÒiiÒiiÒiiÒiiÒiiÒiiÒiiÒiiÒiiÒiiÒiiÒiiÒiiÒiiÒiiÒiiÒiiÒiiÒiiÒiiÒiiÒiiÒiiÒiiÒiiÒiiÒiiÒiiÒiiÒiiÒiiÒiiÒiiÒiiÒiiÒiiÒiiÒiiÒiiÒiiÒiiÒiiÒiiÒiiÒiiÒiiÒiiÒiiÒiiÒiiÒiiÒiiÒiiÒxiÒxiÒxiÒxiÒxiÒxiÒxiÒxiÒxiÒxiÒxiÒxiÒxiÒxiÒxiÒxiÒxiÒxiÒxxÒxxÒxxÒxxÒxxÒxxÒxxÒxxÒxxÒxxáxxáxxáxxá‡xá‡xá‡xá‡xá‡xá‡xá‡xá‡xá‡xá‡xá‡xá‡xá‡xá‡xá‡xá‡xá‡xá‡xá‡xá‡xá‡xá–xá–xá–xá–xá–xá–xá–xá–xá–xá–xá–xá–xá–xá–xá–xá–xá–xá–xá–xá–xá–xá–xá–xá–xá–xá–xá–xá–xá‡xá‡xá‡xá‡xá‡xá‡xá‡xá‡xá‡xá‡xá‡xá‡xá‡xá‡xá‡xá‡xá‡xá‡xá‡xá‡xá‡xáxxáxxáxxÒxxÒxxÒxxÒxxÒxxÒxxÒxxÒxxÒxxÒxxÒxiÒxiÒxiÒxiÒxiÒxiÒxiÒxiÒxiÒxiÒxiÒxiÒxiÒxiÒxiÒxiÒxiÒxiÒiiÒiiÒiiÒiiÒiiÒiiÒiiÒiiÒiiÒiiÒiiÒiiÒiiÒiiÒiiÒiiÒiiÒiiÒiiÒiiÒiiÒiiÒiiÒiiÒiiÒiiÒiiÒiiÒiiÒiiÒiiÒiiÒiiÒiiÒiiÒiiÒiiÒiiÒiiÒiiÒiiÒiiÒiiÒiiÒiiÒiiÒiiÒiiÒiiÒiiÒiiÒiiÒiiÒiiÒiiÒiiÒiiÒiiÒiiÒiiÒiiÒiiÒiiÒiiÒiiÒiiÒiiÒiiÒiiÒiiÒiiÒii--------------ÒiiÒiiÒiiÒiiÒiiÒiiÒiiÒiiÒiiÒiiÒiiÒiiÒiiÒiiÒiiÒiiÒiiÒiiÒiiÒiiÒiiÒiiÒiiÒiiÒiiÒiiÒiiÒiiÒiiÒiiÒiiÒiiÒiiÒiiÒiiÒiiÒiiÒiiÒiiÒiiÒiiÒiiÒiiÒiiÒiiÒiiÒiiÒiiÒiiÒiiÒiiÒiiÒiiÒiiÒiiÒiiÒiiÒiiÒiiÒiiÒiiÒiiÒiiÒiiÒiiÒiiÒiiÒiiÒiiÒiiÒiiÒiiÒiiÒiiÒiiÒiiÒiiÒiiÒiiÒiiÒiiÒiiÒiiÒiiÒiiÒiiÒiiÒiiÒiiÒiiÒiiÒiiÒiiÒiiÒiiÒxiÒxiÒxiÒxiÒxiÒxiÒxiÒxiÒxiÒxiÒxiÒxiÒxiÒxiÒxiÒxiÒxiÒxiÒxiÒxiÒxiÒxiÒxiÒxiÒxiÒxiÒxiáxiáxiáxiáxiáxiáxxáxxáxxá‡xá‡xá‡xá‡xá‡xá‡xá‡xá‡xá‡xá‡xá‡xá‡xá‡xá‡xá‡xá‡xá‡xá‡xá‡xá‡xá–xá–xá–xá–xá–xá–xá–xá–xá–xá–xá–xá–xá–xá–xá–xá–xá–xá–xá–xá–xá–xá–xá–xá–xá–xá–xá–xá–xá–xá–xá–xá–xá–xá–xá–xá–xá‡xá‡xá‡xá‡xá‡xá‡xá‡xá‡xá‡xá‡xá‡xá‡xá‡xá‡xá‡xá‡xá‡xá‡xá‡xá‡xáxxáxxáxxáxiáxiáxiáxiáxiÒxiÒxiÒxiÒxiÒxiÒxiÒxiÒxiÒxiÒxiÒxiÒxiÒxiÒxiÒxiÒxiÒxiÒxiÒxiÒxiÒxiÒxiÒxiÒxiÒxiÒxiÒxiÒiiÒiiÒiiÒiiÒiiÒiiÒiiÒiiÒiiÒiiÒiiÒiiÒiiÒiiÒiiÒiiÒiiÒiiÒiiÒiiÒiiÒiiÒiiÒiiÒiiÒiiÒiiÒiiÒiiÒiiÒiiÒiiÒiiÒiiÒiiÒiiÒiiÒiiÒiiÒiiÒiiÒiiÒiiÒiiÒiiÒiiÒiiÒiiÒiiÒiiÒiiÒiiÒiiÒiiÒiiÒiiÒiiÒiiÒiiÒiiÒiiÒiiÒiiÒii----------------ÒiiÒiiÒiiÒiiÒiiÒiiÒiiÒiiÒiiÒiiÒiiÒiiÒiiÒiiÒiiÒiiÒiiÒiiÒiiÒiiÒiiÒiiÒiiÒiiÒiiÒiiÒiiÒiiÒiiÒiiÒiiÒiiÒiiÒiiÒiiÒiiÒiiÒiiÒiiÒiiÒiiÒiiÒiiÒiiÒiiÒiiÒiiÒiiÒiiÒiiÒiiÒiiÒiiÒiiÒiiÒiiÒiiÒiiÒiiÒiiÒiiÒiiÒiiÒiiÒiiÒiiÒiiÒiiÒiiÒiiÒiiÒiiÒiiÒiiÒiiÒiiÒiiÒiiÒiiÒiiÒiiÒiiÒiiÒiiÒxiÒxiÒxiÒxiÒxiÒxiÒxiÒxiÒxiÒxiÒxiÒxiÒxiÒxiÒxiÒxiÒxiÒxiÒxiÒxiÒxiÒxiÒxiÒxiÒxiÒxiÒxiáxiáxiáxiáxiáxiáxiáxiáxiáxiáxiáxiáxiáxiáxiá‡iá‡iá‡iá‡iá‡iá‡iá‡xá‡xá‡xá‡xá‡xá‡xá‡xá‡xá‡xá‡xá‡xá‡xá‡xá‡xá‡xá–xá–xá–xá–xá–xá–xá–xá–xá–xá–xá–xá–xá–xá–xá–xá–xá–xá–xá–xá–xá–xá–xá–xá–xá–xá–xá–xá–xá–xá–xá–xá–xá–xá–xá–xá–xá–xá–xá–xá–xá–xá–xá‡xá‡xá‡xá‡xá‡xá‡xá‡xá‡xá‡xá‡xá‡xá‡xá‡xá‡xá‡xá‡iá‡iá‡iá‡iá‡iá‡iáxiáxiáxiáxiáxiáxiáxiáxiáxiáxiáxiáxiáxiáxiÒxiÒxiÒxiÒxiÒxiÒxiÒxiÒxiÒxiÒxiÒxiÒxiÒxiÒxiÒxiÒxiÒxiÒxiÒxiÒxiÒxiÒxiÒxiÒxiÒxiÒxiÒxiÒiiÒiiÒiiÒiiÒiiÒiiÒiiÒiiÒiiÒiiÒiiÒiiÒiiÒiiÒiiÒiiÒiiÒiiÒiiÒiiÒiiÒiiÒiiÒiiÒiiÒiiÒiiÒiiÒiiÒiiÒiiÒiiÒiiÒiiÒiiÒiiÒiiÒiiÒiiÒiiÒiiÒiiÒiiÒiiÒiiÒiiÒiiÒiiÒiiÒiiÒiiÒiiÒiiÒiiÒiiÒiiÒiiÿðxÿðxÿðxÿðxÿðxÿðxÿðxÿðxÿðxÿðxÒiiÒiiÒiiÒiiÒiiÒiiÒiiÒiiÒiiÒiiÒiiÒiiÒiiÒiiÒiiÒiiÒiiÒiiÒiiÒiiÒiiÒiiÒiiÒiiÒiiÒiiÒiiÒiiÒiiÒiiÒiiÒiiÒiiÒiiÒiiÒiiÒiiÒiiÒiiÒiiÒiiÒiiÒiiÒiiÒiiÒiiÒiiÒiiÒiiÒiiÒiiÒiiÒiiÒiiÒiiÒiiÒiiÒiiÒiiÒiiÒiiÒiiÒiiÒiiÒiiÒiiÒiiÒiiÒiiÒiiÒiiÒiiÒiiÒiiÒxiÒxiÒxiÒxiÒxiÒxiÒxiÒxiÒxiÒxiÒxiÒxiÒxiÒxiÒxiÒxiÒxiÒxiÒxiÒxiÒxiÒxiÒxiÒxiÒxiÒxiáxiáxiáxiáxiáxiáxiáxiáxiáxiáxiáxiáxiáxiáxiáxiáxiáxiáxiáxiáxiáxiáxiáxiáxiá‡iá‡iá‡iá‡iá‡iá‡iá‡iá‡iá‡iá‡iá‡iá‡iá‡iá‡iá‡xá‡xá‡xá‡xá‡xá‡xá‡xá‡xá–xá–xá–xá–xá–xá–xá–xá–xá–xá–xá–xá–xá–xá–xá–xá–xá–xá–xá–xá–xá–xá–xá–xá–xá–xá–xá–xá–xá–xá–xá–xá–xá–xá–xá–xá–xá–xá–xá–xá–xá–xá–xá–xá–xá–xá–xá–xá–xá‡xá‡xá‡xá‡xá‡xá‡xá‡xá‡xá‡iá‡iá‡iá‡iá‡iá‡iá‡iá‡iá‡iá‡iá‡iá‡iá‡iá‡iáxiáxiáxiáxiáxiáxiáxiáxiáxiáxiáxiáxiáxiáxiáxiáxiáxiáxiáxiáxiáxiáxiáxiáxiÒxiÒxiÒxiÒxiÒxiÒxiÒxiÒxiÒxiÒxiÒxiÒxiÒxiÒxiÒxiÒxiÒxiÒxiÒxiÒxiÒxiÒxiÒxiÒxiÒxiÒxiÒiiÒiiÒiiÒiiÒiiÒiiÒiiÒiiÒiiÒiiÒiiÒiiÒiiÒiiÒiiÒiiÒiiÒiiÒiiÒiiÒiiÒiiÒiiÒiiÒiiÒiiÒiiÒiiÒiiÒiiÒiiÒiiÒiiÒiiÒiiÒiiÒiiÒiiÒiiÒiiÒiiÒiiÒiiÒiiÿðxÿðxÿðxÿðxÿðxÿðxÿðxÿðxÿðxÿðxÒiiÒiiÒiiÒiiÒiiÒiiÒiiÒiiÒiiÒiiÒiiÒiiÒiiÒiiÒiiÒiiÒiiÒiiÒiiÒiiÒiiÒiiÒiiÒiiÒiiÒiiÒiiÒiiÒiiÒiiÒiiÒiiÒiiÒiiÒiiÒiiÒiiÒiiÒiiÒiiÒiiÒiiÒiiÒiiÒiiÒiiÒiiÒiiÒiiÒiiÒxiÒxiÒxiÒxiÒxiÒxiÒxiÒxiÒxiÒxiÒxiÒxiÒxiÒxiÒxiÒxiÒxiÒxiÒxiÒxiÒxiÒxiáxiáxiáxiáxiáxiáxiáxiáxiáxiáxiáxiáxiáxiáxiáxiáxiáxiáxiáxiáxiáxiáxiáxiáxiáxiáxiáxiáxiáxiáxiáxiáxiáxiáxiáxiáxiáxiáxiáxiáxiáxiáxiáxiáxiáxiáxiáxiáxiá‡iá‡iá‡iá‡iá‡iá‡iá‡iá‡iá‡iá‡iá‡iá‡iá‡iá‡iá‡iá‡iá‡iá‡iá‡iá‡iá‡iá‡xá‡xá–xá–xá–xá–xá–xá–xá–xá–xá–xá–xá–xá–xá–xá–xá–xá–xá–xá–xá–xá–xá–xá¥xá¥xá¥xá¥xá¥xð¥xð¥xá¥xá¥xá¥xá¥xá¥xá–xá–xá–xá–xá–xá–xá–xá–xá–xá–xá–xá–xá–xá–xá–xá–xá–xá–xá–xá–xá–xá‡xá‡xá‡iá‡iá‡iá‡iá‡iá‡iá‡iá‡iá‡iá‡iá‡iá‡iá‡iá‡iá‡iá‡iá‡iá‡iá‡iá‡iá‡iáxiáxiáxiáxiáxiáxiáxiáxiáxiáxiáxiáxiáxiáxiáxiáxiáxiáxiáxiáxiáxiáxiáxiáxiáxiáxiáxiáxiáxiáxiáxiáxiáxiáxiáxiáxiáxiáxiáxiáxiáxiáxiáxiáxiáxiáxiáxiáxiÒxiÒxiÒxiÒxiÒxiÒxiÒxiÒxiÒxiÒxiÒxiÒxiÒxiÒxiáxiáxiáxiáxiáxiáxiáxiáxiáxiáxiáxiáxiáxiáxiáxiáxiáxiáxiáxiáxiáxiáxiáxiáxiáxiáxiáxiáxiÿðxÿðxÿðxÿðxÿðxÿðxÿðxÿðxÿðxÿðxáxiáxiáxiáxiáxiáxiáxiáxiáxiáxiáxiáxiáxiáxiáxiáxiáxiáxiáxiáxiáxiáxiáxiáxiáxiáxiáxiáxiáxiáxiáxiáxiáxiáxiáxiáxiáxiáxiáxiáxiáxiáxiáxiáxiáxiáxiáxiáxiáxiáxiáxiáxiáxiáxiáxiáxiáxiáxiáxiáxiáxiáxiáxiáxiáxiáxiáxiáxiáxiáxiáxiáxiáxiáxiáxiáxiáxiáxiáxiáxiáxiáxiáxiáxiáxiáxiáxiáxiáxiáxiáxiáxiáxiáxiáxiáxiáxiáxiáxiáxiáxiáxiáxiáxiáxiáxiáxiáxiáxiáxiáxiáxiáxiáxiáxiáxiá‡iá‡iá‡iá‡iá‡iá‡iá‡iá‡iá‡iá‡iá‡iá‡iá‡iá‡iá‡iá‡iá‡iá‡iá‡iá‡iá‡iá‡iá‡iá‡iá‡iá–iá–iá–iá–xá–xá–xá–xá–xá–xá–xá–xá–xá–xá–xá–xá–xá–xð–xð¥xð¥xð¥xð¥xð¥xð¥xð¥xÿðÒÿðÒÿðÒÿðÒÿðÒÿðÒÿðÒÿðÒð¥xð¥xð¥xð¥xð¥xð¥xð¥xð–xá–xá–xá–xá–xá–xá–xá–xá–xá–xá–xá–xá–xá–xá–xá–iá–iá–iá‡iá‡iá‡iá‡iá‡iá‡iá‡iá‡iá‡iá‡iá‡iá‡iá‡iá‡iá‡iá‡iá‡iá‡iá‡iá‡iá‡iá‡iá‡iá‡iá‡iáxiáxiáxiáxiáxiáxiáxiáxiáxiáxiáxiáxiáxiáxiáxiáxiáxiáxiáxiáxiáxiáxiáxiáxiáxiáxiáxiáxiáxiáxiáxiáxiáxiáxiáxiáxiáxiáxiáxiáxiáxiáxiáxiáxiáxiáxiáxiáxiáxiáxiáxiáxiáxiáxiáxiáxiáxiáxiáxiáxiáxiáxiáxiáxiáxiáxiáxiáxiáxiáxiáxiáxiáxiáxiáxiáxiáxiáxiáxiáxiáxiáxiáxiáxiáxiáxiÿðxÿðxÿðxÿðxÿðxÿðxÿðxÿðxÿðxÿðxáxiáxiáxiáxiáxiáxiáxiáxiáxiáxiáxiáxiáxiáxiáxiáxiáxiáxiáxiáxiáxiáxiáxiáxiáxiáxiáxiáxiáxiáxiáxiáxiáxiáxiáxiáxiáxiáxiáxiáxiáxiáxiáxiáxiáxiáxiáxiáxiáxiáxiáxiáxiáxiáxiáxiáxiáxiáxiáxiáxiáxiáxiáxiáxiáxiáxiáxiáxiáxiáxiáxiáxiáxiáxiáxiáxiáxiáxiáxiáxiáxiáxiáxiáxiáxiáxiáxiáxiáxiáxiáxiáxiáxiáxiáxiáxiáxiáxiáxiáxiáxiáxiáxiáxiáxiáxiáxiáxiáxiáxiá‡iá‡iá‡iá‡iá‡iá‡iá‡iá‡iá‡iá‡iá‡iá‡iá‡iá‡iá‡iá‡iá‡iá‡iá‡iá‡iá‡iá‡iá‡iá‡iá‡iá‡iá‡iá‡iá–iá–iá–iá–iá–iá–iá–iá–iá–xá–xá–xá–xá–xá–xð–xð–xð–xð–xð¥xð¥xð¥xð¥xð¥xð¥xÿðÒÿðÒÿðÒÿðÒÿðÒÿðÒÿðÒÿðÒÿðÒÿðÒÿðÒÿðÒÿðÒÿðÒÿðÒÿðÒð¥xð¥xð¥xð¥xð¥xð¥xð–xð–xð–xð–xá–xá–xá–xá–xá–xá–xá–iá–iá–iá–iá–iá–iá–iá–iá‡iá‡iá‡iá‡iá‡iá‡iá‡iá‡iá‡iá‡iá‡iá‡iá‡iá‡iá‡iá‡iá‡iá‡iá‡iá‡iá‡iá‡iá‡iá‡iá‡iá‡iá‡iá‡iáxiáxiáxiáxiáxiáxiáxiáxiáxiáxiáxiáxiáxiáxiáxiáxiáxiáxiáxiáxiáxiáxiáxiáxiáxiáxiáxiáxiáxiáxiáxiáxiáxiáxiáxiáxiáxiáxiáxiáxiáxiáxiáxiáxiáxiáxiáxiáxiáxiáxiáxiáxiáxiáxiáxiáxiáxiáxiáxiáxiáxiáxiáxiáxiáxiáxiáxiáxiáxiáxiáxiáxiáxiáxiáxiáxiáxiáxiáxiáxiÿðxÿðxÿðxÿðxÿðxÿðxÿðxÿðxÿðxÿðxáxiáxiáxiáxiáxiáxiáxiáxiáxiáxiáxiáxiáxiáxiáxiáxiáxiáxiáxiáxiáxiáxiáxiáxiáxiáxiáxiáxiáxiáxiáxiáxiáxiáxiáxiáxiáxiáxiáxiáxiáxiáxiáxiáxiáxiáxiáxiáxiáxiáxiáxiáxiáxiáxiáxiáxiáxiáxiáxiáxiáxiáxiáxiáxiáxiáxiáxiáxiáxiáxiáxiáxiáxiáxiáxiáxiáxiáxiáxiáxiáxiáxiáxiáxiáxiáxiáxiáxiáxiáxiáxiáxiáxiáxiáxiáxiáxiáxiáxiáxiáxiáxiáxiáxiá‡iá‡iá‡iá‡iá‡iá‡iá‡iá‡iá‡iá‡iá‡iá‡iá‡iá‡iá‡iá‡iá‡iá‡iá‡iá‡iá‡iá‡iá‡iá‡iá‡iá‡iá‡iá‡iá‡iá‡iá‡iá–iá–iá–iá–iá–iá–iá–iá–iá–iá–iá–ið–ið–ið–xð–xð–xð–xð–xð¥xð¥xð¥xð¥xð¥xð¥xð¥xÿðÒÿðÒÿðÒÿðÒÿðÒÿðÒÿðÒÿðÒÿðÒÿðÒÿðÒÿðÒÿðÒÿðÒÿðÒÿðÒÿðÒÿðÒÿðÒÿðÒð¥xð¥xð¥xð¥xð¥xð¥xð¥xð–xð–xð–xð–xð–xð–ið–iá–iá–iá–iá–iá–iá–iá–iá–iá–iá–iá–iá‡iá‡iá‡iá‡iá‡iá‡iá‡iá‡iá‡iá‡iá‡iá‡iá‡iá‡iá‡iá‡iá‡iá‡iá‡iá‡iá‡iá‡iá‡iá‡iá‡iá‡iá‡iá‡iá‡iá‡iá‡iáxiáxiáxiáxiáxiáxiáxiáxiáxiáxiáxiáxiáxiáxiáxiáxiáxiáxiáxiáxiáxiáxiáxiáxiáxiáxiáxiáxiáxiáxiáxiáxiáxiáxiáxiáxiáxiáxiáxiáxiáxiáxiáxiáxiáxiáxiáxZáxZáxZáxZáxZáxZáxZáxZáxZáxZáxZáxZáxZáxZáxZáxiáxiáxiáxiáxiáxiáxiáxiáxiáxiáxiáxiáxiÿðxÿðxÿðxÿðxÿðxÿðxÿðxÿðxÿðxÿðxáxiáxiáxiáxiáxiáxiáxiáxiáxiáxiáxiáxiáxiáxiáxiáxiáxiáxiáxiáxiáxiáxiáxiáxiáxiáxiáxiáxiáxiáxiáxiáxiáxiáxiáxiáxiáxiáxiáxiáxiáxiáxiáxiáxiáxiáxiáxiáxiáxiáxiáxiáxiáxiáxiáxiáxiáxiáxiáxiáxiáxiáxiáxiáxiáxiáxiáxiáxiáxiáxiáxiáxiáxiáxiáxiáxiáxiáxiáxiáxiáxiáxiáxiáxiáxiáxiáxiáxiáxiáxiáxiáxiáxiáxiáxiáxiá‡iá‡iá‡iá‡iá‡iá‡iá‡iá‡iá‡iá‡iá‡iá‡iá‡iá‡iá‡iá‡iá‡iá‡iá‡iá‡iá‡iá‡iá‡iá‡iá‡iá‡iá‡iá‡iá‡iá‡iá‡iá‡iá‡iá‡iá‡iá‡iá–iá–iá–iá–iá–iá–iá–iá–ið–ið–ið–ið–ið–ið–ið–ið–ið–ið–ið¥xð¥xð¥xð¥xð¥xð¥xð¥xð¥xð¥xÿðÒÿðÒÿðÒÿðÒÿðÒÿðÒÿðÒÿðÒÿðÒÿðÒÿðÒÿðÒÿðÒÿðÒÿðÒÿðÒÿðÒÿðÒÿðÒÿðÒÿðÒÿðÒð¥xð¥xð¥xð¥xð¥xð¥xð¥xð¥xð¥xð–ið–ið–ið–ið–ið–ið–ið–ið–ið–iá–iá–iá–iá–iá–iá–iá–iá–iá‡iá‡iá‡iá‡iá‡iá‡iá‡iá‡iá‡iá‡iá‡iá‡iá‡iá‡iá‡iá‡iá‡iá‡iá‡iá‡iá‡iá‡iá‡iá‡iá‡iá‡iá‡iá‡iá‡iá‡iá‡iá‡iá‡iá‡iá‡iá‡iáxiáxiáxiáxiáxiáxiáxiáxiáxiáxiáxiáxiáxiáxiáxiáxiáxiáxiáxiáxiáxiáxiáxiáxiáxiáxiáxiáxiáxiáxiáxiáxiáxiáxiáxiáxiáxiáxiáxZáxZáxZáxZáxZáxZáxZáxZáxZáxZáxZáxZáxZáxZáxZáxZáxZáxZáxZáxZáxZáxZáxZáxZáxZáxZáxZáxZÿðxÿðxÿðxÿðxÿðxÿðxÿðxÿðxÿðxÿðxáxZáxZáxZáxZáxZáxZáxZáxZáxZáxZáxZáxZáxZáxZáxZáxZáxZáxZáxZáxZáxZáxZáxZáxZáxZáxZáxZáxZáxZáxZáxZáxZáxZáxZáxZáxZáxZáxZáxZáxZáxZáxZáxZáxZáxZáxZáxZáxZáxZáxZáxZáxZáxZáxZáxZáxZáxZáxZáxZáxZáxZáxZáxZáxZáxZáxZáxZáxiáxiáxiáxiáxiáxiáxiáxiáxiáxiáxiáxiáxiáxiáxiáxiáxiáxiáxiá‡iá‡iá‡iá‡iá‡iá‡iá‡iá‡iá‡iá‡iá‡iá‡iá‡iá‡iá‡iá‡iá‡iá‡iá‡iá‡iá‡iá‡iá‡iá‡iá‡iá‡iá‡iá‡iá‡iá‡iá‡iá‡iá‡iá‡iá‡iá‡iá‡iá‡iá‡iá‡iá‡iá‡iá‡iá–iá–iá–iá–ið–ið–ið–ið–ið–ið–ið–ið–ið–ið–ið–ið–ið–ið–ið–ið¥ið¥ið¥ið¥xð¥xð¥xð¥xð¥xð¥xÿðÒÿðÒÿðÒÿðÒÿðÒÿðÒÿðÒÿðÒÿðÒÿðÒÿðÒÿðÒÿðÒÿðÒÿðÒÿðÒÿðÒÿðÒÿðÒÿðÒÿðÒÿðÒÿðÒÿðÒÿðÒÿðÒð¥xð¥xð¥xð¥xð¥xð¥xð¥ið¥ið¥ið–ið–ið–ið–ið–ið–ið–ið–ið–ið–ið–ið–ið–ið–ið–iá–iá–iá–iá–iá‡iá‡iá‡iá‡iá‡iá‡iá‡iá‡iá‡iá‡iá‡iá‡iá‡iá‡iá‡iá‡iá‡iá‡iá‡iá‡iá‡iá‡iá‡iá‡iá‡iá‡iá‡iá‡iá‡iá‡iá‡iá‡iá‡iá‡iá‡iá‡iá‡iá‡iá‡iá‡iá‡iá‡iá‡iáxiáxiáxiáxiáxiáxiáxiáxiáxiáxiáxiáxiáxiáxiáxiáxiáxiáxiáxiáxZáxZáxZáxZáxZáxZáxZáxZáxZáxZáxZáxZáxZáxZáxZáxZáxZáxZáxZáxZáxZáxZáxZáxZáxZáxZáxZáxZáxZáxZáxZáxZáxZáxZáxZáxZáxZÿðxÿðxÿðxÿðxÿðxÿðxÿðxÿðxÿðxÿðxáxZáxZáxZáxZáxZáxZáxZáxZáxZáxZáxZáxZáxZáxZáxZáxZáxZáxZáxZáxZáxZáxZáxZáxZáxZáxZáxZáxZáxZáxZáxZáxZáxZáxZáxZáxZáxZáxZáxZáxZáxZáxZáxZáxZáxZáxZáxZáxZáxZáxZáxZáxZáxZáxZáxZáxZáxZáxZáxZáxZáxZáxZáxZáxZáxZáxZáxZáxZáxZáxZá‡Zá‡Zá‡Zá‡Zá‡Zá‡Zá‡Zá‡Zá‡Zá‡Zá‡Zá‡Zá‡Zá‡Zá‡Zá‡Zá‡Zá‡Zá‡iá‡iá‡iá‡iá‡iá‡iá‡iá‡iá‡iá‡iá‡iá‡iá‡iá‡iá‡iá‡iá‡iá‡iá‡iá‡iá‡iá‡iá‡iá‡iá‡iá‡iá‡iá‡iá‡iá‡iá‡iá‡iá‡iá‡iá‡ið‡ið‡ið–ið–ið–ið–ið–ið–ið–ið–ið–ið–ið–ið–ið–ið–ið–ið–ið–ið–ið–ið–ið–ið¥ið¥ið¥ið¥ið¥ið¥ið¥xð¥xð¥xð¥xÿðÒÿðÒÿðÒÿðÒÿðÒÿðÒÿðÒÿðÒÿðÒÿðÒÿðÒÿðÒÿðÒÿðÒÿðÒÿðÒÿðÒÿðÒÿðÒÿðÒÿðÒÿðÒÿðÒÿðÒÿðÒÿðÒÿðÒÿðÒð¥xð¥xð¥xð¥xð¥ið¥ið¥ið¥ið¥ið¥ið–ið–ið–ið–ið–ið–ið–ið–ið–ið–ið–ið–ið–ið–ið–ið–ið–ið–ið–ið–ið–ið‡ið‡iá‡iá‡iá‡iá‡iá‡iá‡iá‡iá‡iá‡iá‡iá‡iá‡iá‡iá‡iá‡iá‡iá‡iá‡iá‡iá‡iá‡iá‡iá‡iá‡iá‡iá‡iá‡iá‡iá‡iá‡iá‡iá‡iá‡iá‡iá‡iá‡Zá‡Zá‡Zá‡Zá‡Zá‡Zá‡Zá‡Zá‡Zá‡Zá‡Zá‡Zá‡Zá‡Zá‡Zá‡Zá‡Zá‡ZáxZáxZáxZáxZáxZáxZáxZáxZáxZáxZáxZáxZáxZáxZáxZáxZáxZáxZáxZáxZáxZáxZáxZáxZáxZáxZáxZáxZáxZáxZáxZáxZáxZáxZáxZáxZáxZáxZáxZáxZÿðxÿðxÿðxÿðxÿðxÿðxÿðxÿðxÿðxÿðxáxZáxZáxZáxZáxZáxZáxZáxZáxZáxZáxZáxZáxZáxZáxZáxZáxZáxZáxZáxZáxZáxZáxZáxZáxZáxZáxZáxZáxZáxZáxZáxZáxZáxZáxZáxZáxZá‡Zá‡Zá‡Zá‡Zá‡Zá‡Zá‡Zá‡Zá‡Zá‡Zá‡Zá‡Zá‡Zá‡Zá‡Zá‡Zá‡Zá‡Zá‡Zá‡Zá‡Zá‡Zá‡Zá‡Zá‡Zá‡Zá‡Zá‡Zá‡Zá‡Zá‡Zá‡Zá‡Zá‡Zá‡Zá‡Zá‡Zá‡Zá‡Zá‡Zá‡Zá‡Zá‡Zá‡Zá‡Zá‡Zá‡Zá‡Zá‡Zá‡Zá‡Zá‡Zá‡Zá‡Zá‡Zá‡Zá‡Zá‡Zá‡Zá‡Zá‡Zá‡Zá‡Zá‡iá‡iá‡iá‡iá‡iá‡iá‡iá‡ið‡ið‡ið‡ið‡ið‡ið‡ið‡ið‡ið‡ið‡ið‡ið‡ið‡ið–ið–ið–ið–ið–ið–ið–ið–ið–ið–ið–ið–ið–ið–ið–ið–ið–ið–ið–ið–ið–ið–ið–ið¥ið¥ið¥ið¥ið¥ið¥ið¥ið¥ið¥ið¥xð¥xÿðÒÿðÒÿðÒÿðÒÿðÒÿðÒÿðÒÿðÒÿðÒÿðÒÿðÒÿðÒÿðÒÿðÒÿðÒÿðÒÿðÒÿðÒÿðÒÿðÒÿðÒÿðÒÿðÒÿðÒÿðÒÿðÒÿðÒÿðÒÿðÒÿðÒð¥xð¥xð¥ið¥ið¥ið¥ið¥ið¥ið¥ið¥ið¥ið–ið–ið–ið–ið–ið–ið–ið–ið–ið–ið–ið–ið–ið–ið–ið–ið–ið–ið–ið–ið–ið–ið–ið‡ið‡ið‡ið‡ið‡ið‡ið‡ið‡ið‡ið‡ið‡ið‡ið‡iá‡iá‡iá‡iá‡iá‡iá‡iá‡iá‡iá‡Zá‡Zá‡Zá‡Zá‡Zá‡Zá‡Zá‡Zá‡Zá‡Zá‡Zá‡Zá‡Zá‡Zá‡Zá‡Zá‡Zá‡Zá‡Zá‡Zá‡Zá‡Zá‡Zá‡Zá‡Zá‡Zá‡Zá‡Zá‡Zá‡Zá‡Zá‡Zá‡Zá‡Zá‡Zá‡Zá‡Zá‡Zá‡Zá‡Zá‡Zá‡Zá‡Zá‡Zá‡Zá‡Zá‡Zá‡Zá‡Zá‡Zá‡Zá‡Zá‡Zá‡Zá‡Zá‡Zá‡Zá‡Zá‡Zá‡Zá‡Zá‡Zá‡Zá‡Zá‡Zá‡Zá‡Zá‡Zá‡Zá‡Zÿðxÿðxÿðxÿðxÿðxÿðxÿðxÿðxÿðxÿðxá‡Zá‡Zá‡Zá‡Zá‡Zá‡Zá‡Zá‡Zá‡Zá‡Zá‡Zá‡Zá‡Zá‡Zá‡Zá‡Zá‡Zá‡Zá‡Zá‡Zá‡Zá‡Zá‡Zá‡Zá‡Zá‡Zá‡Zá‡Zá‡Zá‡Zá‡Zá‡Zá‡Zá‡Zá‡Zá‡Zá‡Zá‡Zá‡Zá‡Zá‡Zá‡Zá‡Zá‡Zá‡Zá‡Zá‡Zá‡Zá‡Zá‡Zá‡Zá‡Zá‡Zá‡Zá‡Zá‡Zá‡Zá‡Zá‡Zá‡Zá‡Zá‡Zá‡Zá‡Zá‡Zá‡Zá‡Zá‡Zá‡Zá‡Zá‡Zá‡Zá‡Zð‡Zð‡Zð‡Zð‡Zð‡Zð‡Zð‡Zð‡Zð‡Zð‡Zð‡Zð‡Zð‡Zð‡Zð‡Zð‡Zð‡Zð‡Zð‡Zð‡Zð‡Zð‡Zð‡Zð‡Zð‡Zð‡Zð‡Zð‡Zð‡Zð‡Zð‡Zð‡Zð‡Zð‡Zð‡Zð‡ið‡ið‡ið‡ið‡ið‡ið‡ið‡ið‡ið–ið–ið–ið–ið–ið–ið–ið–ið–ið–ið–ið–ið–ið–ið–ið–ið–ið–ið–ið–ið–ið–ið–ið–ið¥ið¥ið¥ið¥ið¥ið¥ið¥ið¥ið¥ið¥ið¥ið¥ið¥iÿðÒÿðÒÿðÒÿðÒÿðÒÿðÒÿðÒÿðÒÿðÒÿðÒÿðÒÿðÒÿðÒÿðÒÿðÒÿðÒÿðÒÿðÒÿðÒÿðÒÿðÒÿðÒÿðÒÿðÒÿðÒÿðÒÿðÒÿðÒÿðÒÿðÒÿðÒÿðÒð¥ið¥ið¥ið¥ið¥ið¥ið¥ið¥ið¥ið¥ið¥ið¥ið¥ið–ið–ið–ið–ið–ið–ið–ið–ið–ið–ið–ið–ið–ið–ið–ið–ið–ið–ið–ið–ið–ið–ið–ið–ið‡ið‡ið‡ið‡ið‡ið‡ið‡ið‡ið‡ið‡Zð‡Zð‡Zð‡Zð‡Zð‡Zð‡Zð‡Zð‡Zð‡Zð‡Zð‡Zð‡Zð‡Zð‡Zð‡Zð‡Zð‡Zð‡Zð‡Zð‡Zð‡Zð‡Zð‡Zð‡Zð‡Zð‡Zð‡Zð‡Zð‡Zð‡Zð‡Zð‡Zð‡Zð‡Zá‡Zá‡Zá‡Zá‡Zá‡Zá‡Zá‡Zá‡Zá‡Zá‡Zá‡Zá‡Zá‡Zá‡Zá‡Zð‡Zð‡Zð‡Zð‡Zð‡Zð‡Zð‡Zð‡Zð‡Zð‡Zð‡Zð‡Zð‡Zð‡Zð‡Zð‡Zð‡Zð‡Zð‡Zð‡Zð‡Zð‡Zð‡Zð‡Zð‡Zð‡Zð‡Z´¥¥´´´Ã´´ÃÃÃÒÃÃÒÒÒáÒÒááÒðááððáððáððáð‡Zð‡Zð‡Zð‡Zð‡Zð‡Zð‡Zð‡Zð‡Zð‡Zð‡Zð‡Zð‡Zð‡Zð‡Zð‡Zð‡Zð‡Zð‡Zð‡Zð‡Zð‡Zð‡Zð‡Zð‡Zð‡Zð‡Zð‡Zð‡Zð‡Zð‡Zð‡Zð‡Zð‡Zð‡Zð‡Zð‡Zð‡Zð‡Zð‡Zð‡Zð‡Zð‡Zð‡Zð‡Zð‡Zð‡Zð‡Zð‡Zð‡Zð‡Zð‡Zð‡Zð‡Zð‡Zð‡Zð‡Zð‡Zð‡Zð‡Zð‡Zð‡Zð‡Zð‡Zð‡Zð‡Zð‡Zð‡Zð‡Zð‡Zð‡Zð‡Zð‡Zð‡Zð‡Zð‡Zð‡Zð‡Zð‡Zð‡Zð‡Zð‡Zð‡Zð‡Zð‡Zð‡Zð‡Zð‡Zð‡Zð‡Zð‡Zð‡Zð‡Zð‡Zð‡Zð‡Zð‡Zð‡Zð‡Zð‡Zð‡Zð‡Zð‡Zð‡Zð‡Zð‡Zð‡Zð‡Zð‡Zð‡Zð–Zð–Zð–Zð–ið–ið–ið–ið–ið–ið–ið–ið–ið–ið–ið–ið–ið–ið–ið–ið–ið–ið–ið–ið–ið–ið–ið–ið–ið¥ið¥ið¥ið¥ið¥ið¥ið¥ið¥ið¥ið¥ið¥ið¥ið¥ið¥ið¥iÿðÒÿðÒÿðÒÿðÒÿðÒÿðÒÿðÒÿðÒÿðÒÿðÒÿðÒÿðÒÿðÒÿðÒÿðÒÿðÒÿðÒÿðÒÿðÒÿðÒÿðÒÿðÒÿðÒÿðÒÿðÒÿðÒÿðÒÿðÒÿðÒÿðÒÿðÒÿðÒð¥ið¥ið¥ið¥ið¥ið¥ið¥ið¥ið¥ið¥ið¥ið¥ið¥ið¥ið¥ið–ið–ið–ið–ið–ið–ið–ið–ið–ið–ið–ið–ið–ið–ið–ið–ið–ið–ið–ið–ið–ið–ið–ið–ið–ið–Zð–Zð–Zð‡Zð‡Zð‡Zð‡Zð‡Zð‡Zð‡Zð‡Zð‡Zð‡Zð‡Zð‡Zð‡Zð‡Zð‡Zð‡Zð‡Zð‡Zð‡Zð‡Zð‡Zð‡Zð‡Zð‡Zð‡Zð‡Zð‡Zð‡Zð‡Zð‡Zð‡Zð‡Zð‡Zð‡Zð‡Zð‡Zð‡Zð‡Zð‡Zð‡Zð‡Zð‡Zð‡Zð‡Zð‡Zð‡Zð‡Zð‡Zð‡Zð‡Zð‡Zð‡Zð‡Zð‡Zð‡Zð‡Zð‡Zð‡Zð‡Zð‡Zð‡Zð‡Zð‡Zð‡Zð‡Zð‡Zð‡Zð‡Zð‡Zð‡Zð‡Zð‡Zð‡Zð‡Zð‡Zð‡Zð‡Zð‡Zð‡Zð‡Z´¥¥´´´Ã´´ÃÃÃÒÃÃÒÒÒáÒÒááÒðááððáððáððáð‡Zð‡Zð‡Zð‡Zð‡Zð‡Zð‡Zð‡Zð‡Zð‡Zð‡Zð‡Zð‡Zð‡Zð‡Zð‡Zð‡Zð‡Zð‡Zð‡Zð‡Zð‡Zð‡Zð‡Zð‡Zð‡Zð‡Zð‡Zð‡Zð‡Zð‡Zð‡Zð‡Zð‡Zð‡Zð‡Zð‡Zð‡Zð‡Zð‡Zð‡Zð‡Zð‡Zð‡Zð‡Zð‡Zð‡Zð‡Zð‡Zð‡Zð‡Zð‡Zð‡Zð‡Zð‡Zð‡Zð‡Zð‡Zð‡Zð‡Zð‡Zð‡Zð‡Zð‡Zð‡Zð‡Zð‡Zð‡Zð‡Zð‡Zð‡Zð‡Zð‡Zð‡Zð‡Zð‡Zð‡Zð‡Zð‡Zð‡Zð‡Zð‡Zð‡Zð‡Zð‡Zð‡Zð‡Zð‡Zð‡Zð‡Zð‡Zð‡Zð‡Zð‡Zð‡Zð‡Zð‡Zð‡Zð‡Zð‡Zð‡Zð‡Zð‡Zð‡Zð–Zð–Zð–Zð–Zð–Zð–Zð–Zð–Zð–Zð–Zð–Zð–Zð–Zð–Zð–ið–ið–ið–ið–ið–ið–ið–ið–ið–ið–ið–ið–ið–ið–ið–ið–ið¥ið¥ið¥ið¥ið¥ið¥ið¥ið¥ið¥ið¥ið¥ið¥ið¥ið¥ið¥ið¥ið¥iÿðÒÿðÒÿðÒÿðÒÿðÒÿðÒÿðÒÿðÒÿðÒÿðÒÿðÒÿðÒÿðÒÿðÒÿðÒÿðÒÿðÒÿðÒÿðÒÿðÒÿðÒÿðÒÿðÒÿðÒÿðÒÿðÒÿðÒÿðÒÿðÒÿðÒÿðÒÿðÒÿðÒÿðÒð¥ið¥ið¥ið¥ið¥ið¥ið¥ið¥ið¥ið¥ið¥ið¥ið¥ið¥ið¥ið¥ið¥ið–ið–ið–ið–ið–ið–ið–ið–ið–ið–ið–ið–ið–ið–ið–ið–ið–ið–Zð–Zð–Zð–Zð–Zð–Zð–Zð–Zð–Zð–Zð–Zð–Zð–Zð–Zð‡Zð‡Zð‡Zð‡Zð‡Zð‡Zð‡Zð‡Zð‡Zð‡Zð‡Zð‡Zð‡Zð‡Zð‡Zð‡Zð‡Zð‡Zð‡Zð‡Zð‡Zð‡Zð‡Zð‡Zð‡Zð‡Zð‡Zð‡Zð‡Zð‡Zð‡Zð‡Zð‡Zð‡Zð‡Zð‡Zð‡Zð‡Zð‡Zð‡Zð‡Zð‡Zð‡Zð‡Zð‡Zð‡Zð‡Zð‡Zð‡Zð‡Zð‡Zð‡Zð‡Zð‡Zð‡Zð‡Zð‡Zð‡Zð‡Zð‡Zð‡Zð‡Zð‡Zð‡Zð‡Zð‡Zð‡Zð‡Zð‡Zð‡Zð‡Zð‡Zð‡Zð‡Z´¥¥´´´Ã´´ÃÃÃÒÃÃÒÒÒáÒÒááÒðááððáððáððáð‡Zð‡Zð‡Zð‡Zð‡Zð‡Zð‡Zð‡Zð‡Zð‡Zð‡Zð‡Zð‡Zð‡Zð‡Zð‡Zð‡Zð‡Zð‡Zð‡Zð‡Zð‡Zð‡Zð‡Zð‡Zð‡Zð‡Zð‡Zð‡Zð‡Zð‡Zð‡Zð‡Zð‡Zð‡Zð‡Zð‡Zð‡Zð‡Zð‡Zð‡Zð‡Zð‡Zð‡Zð‡Zð‡Zð‡Zð‡Zð‡Zð‡Zð‡Zð‡Zð‡Zð‡Zð‡Zð‡Zð‡Zð‡Zð‡Zð‡Zð‡Zð‡Zð‡Zð‡Zð‡Zð‡Zð‡Zð‡Zð‡Zð‡Zð‡Zð‡Zð‡Zð‡Zð‡Zð‡Zð‡Zð‡Zð‡Zð‡Zð‡Zð‡Zð‡Zð‡Zð‡Zð‡Zð‡Zð‡Zð‡Zð‡Zð‡Zð‡Zð‡Zð‡Zð‡Zð‡Zð–Zð–Zð–Zð–Zð–Zð–Zð–Zð–Zð–Zð–Zð–Zð–Zð–Zð–Zð–Zð–Zð–Zð–Zð–Zð–Zð–Zð–Zð–Zð–Zð–Zð–Zð–ið–ið–ið–ið–ið–ið–ið–ið–ið–ið–ið¥ið¥ið¥ið¥ið¥ið¥ið¥ið¥ið¥ið¥ið¥ið¥ið¥ið¥ið¥ið¥ið¥ið´iÿðÒÿðÒÿðÒÿðÒÿðÒÿðÒÿðÒÿðÒÿðÒÿðÒÿðÒÿðÒÿðÒÿðÒÿðÒÿðÒÿðÒÿðÒÿðÒÿðÒÿðÒÿðÒÿðÒÿðÒÿðÒÿðÒÿðÒÿðÒÿðÒÿðÒÿðÒÿðÒÿðÒÿðÒÿðÒÿðÒð´ið¥ið¥ið¥ið¥ið¥ið¥ið¥ið¥ið¥ið¥ið¥ið¥ið¥ið¥ið¥ið¥ið¥ið–ið–ið–ið–ið–ið–ið–ið–ið–ið–ið–ið–Zð–Zð–Zð–Zð–Zð–Zð–Zð–Zð–Zð–Zð–Zð–Zð–Zð–Zð–Zð–Zð–Zð–Zð–Zð–Zð–Zð–Zð–Zð–Zð–Zð–Zð‡Zð‡Zð‡Zð‡Zð‡Zð‡Zð‡Zð‡Zð‡Zð‡Zð‡Zð‡Zð‡Zð‡Zð‡Zð‡Zð‡Zð‡Zð‡Zð‡Zð‡Zð‡Zð‡Zð‡Zð‡Zð‡Zð‡Zð‡Zð‡Zð‡Zð‡Zð‡Zð‡Zð‡Zð‡Zð‡Zð‡Zð‡Zð‡Zð‡Zð‡Zð‡Zð‡Zð‡Zð‡Zð‡Zð‡Zð‡Zð‡Zð‡Zð‡Zð‡Zð‡Zð‡Zð‡Zð‡Zð‡Zð‡Zð‡Zð‡Zð‡Zð‡Zð‡Zð‡Zð‡Zð‡Z´¥¥´´´Ã´´ÃÃÃÒÃÃÒÒÒáÒÒááÒðááððáððáððáð‡Zð‡Zð‡Zð‡Zð‡Zð‡Zð‡Zð‡Zð‡Zð‡Zð‡Zð‡Zð‡Zð‡Zð‡Zð‡Zð‡Zð‡Zð‡Zð‡Zð‡Zð‡Zð‡Zð‡Zð‡Zð‡Zð‡Zð‡Zð‡Zð‡Zð‡Zð‡Zð‡Zð‡Zð‡Zð‡Zð‡Zð‡Zð‡Zð‡Zð‡Zð‡Zð‡Zð‡Zð‡Zð‡Zð‡Zð‡Zð‡Zð‡Zð‡Zð‡Zð‡Zð‡Zð‡Zð‡Zð‡Zð‡Zð‡Zð‡Zð‡Zð‡Zð‡Zð‡Zð‡Zð‡Zð‡Zð‡Zð‡Zð‡Zð‡Zð‡Zð‡Zð‡Zð‡Zð‡Zð‡Zð‡Zð‡Zð‡Zð‡Zð‡Zð‡Zð‡Zð–Zð–Zð–Zð–Zð–Zð–Zð–Zð–Zð–Zð–Zð–Zð–Zð–Zð–Zð–Zð–Zð–Zð–Zð–Zð–Zð–Zð–Zð–Zð–Zð–Zð–Zð–Zð–Zð–Zð–Zð–Zð–Zð–Zð–Zð–Zð–Zð–Zð–Zð–Zð–Zð–Zð–ið–ið–ið–ið–ið¥ið¥ið¥ið¥ið¥ið¥ið¥ið¥ið¥ið¥ið¥ið¥ið¥ið¥ið¥ið¥ið¥ið¥ið´ið´ið´iÿðÒÿðÒÿðÒÿðÒÿðÒÿðÒÿðÒÿðÒÿðÒÿðÒÿðÒÿðÒÿðÒÿðÒÿðÒÿðÒÿðÒÿðÒÿðÒÿðÒÿðÒÿðÒÿðÒÿðÒÿðÒÿðÒÿðÒÿðÒÿðÒÿðÒÿðÒÿðÒÿðÒÿðÒÿðÒÿðÒð´ið´ið´ið¥ið¥ið¥ið¥ið¥ið¥ið¥ið¥ið¥ið¥ið¥ið¥ið¥ið¥ið¥ið¥ið¥ið¥ið–ið–ið–ið–ið–ið–Zð–Zð–Zð–Zð–Zð–Zð–Zð–Zð–Zð–Zð–Zð–Zð–Zð–Zð–Zð–Zð–Zð–Zð–Zð–Zð–Zð–Zð–Zð–Zð–Zð–Zð–Zð–Zð–Zð–Zð–Zð–Zð–Zð–Zð–Zð–Zð–Zð–Zð–Zð–Zð–Zð‡Zð‡Zð‡Zð‡Zð‡Zð‡Zð‡Zð‡Zð‡Zð‡Zð‡Zð‡Zð‡Zð‡Zð‡Zð‡Zð‡Zð‡Zð‡Zð‡Zð‡Zð‡Zð‡Zð‡Zð‡Zð‡Zð‡Zð‡Zð‡Zð‡Zð‡Zð‡Zð‡Zð‡Zð‡Zð‡Zð‡Zð‡Zð‡Zð‡Zð‡Zð‡Zð‡Zð‡Zð‡Zð‡Zð‡Zð‡Zð‡Zð‡Zð‡Zð‡Zð‡Zð‡Z´¥¥´´´Ã´´ÃÃÃÒÃÃÒÒÒáÒÒááÒðááððáððáððáð‡Zð‡Zð‡Zð‡Zð‡Zð‡Zð‡Zð‡Zð‡Zð‡Zð‡Zð‡Zð‡Zð‡Zð‡Zð‡Zð‡Zð‡Zð‡Zð‡Zð‡Zð‡Zð‡Zð‡Zð‡Zð‡Zð‡Zð‡Zð‡Zð‡Zð‡Zð‡Zð‡Zð‡Zð‡Zð‡Zð‡Zð‡Zð‡Zð‡Zð‡Zð‡Zð‡Zð‡Zð‡Zð‡Zð‡Zð‡Zð‡Zð‡Zð‡Zð‡Zð‡Zð‡Zð‡Zð‡Zð‡Zð‡Zð‡Zð‡Zð‡Zð‡Zð‡Zð‡Zð‡Zð‡Zð–Zð–Zð–Zð–Zð–Zð–Zð–Zð–Zð–Zð–Zð–Zð–Zð–Zð–Zð–Zð–Zð–Zð–Zð–Zð–Zð–Zð–Zð–Zð–Zð–Zð–Zð–Zð–Zð–Zð–Zð–Zð–Zð–Zð–Zð–Zð–Zð–Zð–Zð–Zð–Zð–Zð–Zð–Zð–Zð–Zð–Zð–Zð–Zð–Zð–Zð–Zð–Zð–Zð–Zð–Zð–Zð–Zð–Zð–Zð–Zð¥Zð¥Zð¥ið¥ið¥ið¥ið¥ið¥ið¥ið¥ið¥ið¥ið¥ið¥ið¥ið¥ið¥ið¥ið¥ið¥ið¥ið´ið´ið´iÿðÒÿðÒÿðÒÿðÒÿðÒÿðÒÿðÒÿðÒÿðÒÿðÒÿðÒÿðÒÿðÒÿðÒÿðÒÿðÒÿðÒÿðÒÿðÒÿðÒÿðÒÿðÒÿðÒÿðÒÿðÒÿðÒÿðÒÿðÒÿðÒÿðÒÿðÒÿðÒÿðÒÿðÒÿðÒÿðÒÿðÒÿðÒð´ið´ið´ið¥ið¥ið¥ið¥ið¥ið¥ið¥ið¥ið¥ið¥ið¥ið¥ið¥ið¥ið¥ið¥ið¥ið¥ið¥ið¥Zð¥Zð–Zð–Zð–Zð–Zð–Zð–Zð–Zð–Zð–Zð–Zð–Zð–Zð–Zð–Zð–Zð–Zð–Zð–Zð–Zð–Zð–Zð–Zð–Zð–Zð–Zð–Zð–Zð–Zð–Zð–Zð–Zð–Zð–Zð–Zð–Zð–Zð–Zð–Zð–Zð–Zð–Zð–Zð–Zð–Zð–Zð–Zð–Zð–Zð–Zð–Zð–Zð–Zð–Zð–Zð–Zð–Zð–Zð–Zð–Zð–Zð‡Zð‡Zð‡Zð‡Zð‡Zð‡Zð‡Zð‡Zð‡ZK-ið‡Zð‡Zð‡Zð‡Zð‡Zð‡Zð‡Zð‡Zð‡Zð‡Zð‡Zð‡Zð‡Zð‡Zð‡Zð‡Zð‡Zð‡Zð‡Zð‡Zð‡Zð‡Zð‡Zð‡Zð‡Zð‡Z´¥¥´´´Ã´´ÃÃÃÒÃÃÒÒÒáÒÒááÒðááððáððáððáð‡Zð‡Zð‡Zð‡Zð‡Zð‡Zð–Zð–Zð–Zð–Zð–Zð–Zð–Zð–Zð–Zð–Zð–Zð–Zð–Zð–Zð–Zð–Zð–Zð–Zð–Zð–Zð–Zð–Zð–Zð–Zð–Zð–Zð–Zð–Zð–Zð–Zð–Zð–Zð–Zð–Zð–Zð–Zð–Zð–Zð–Zð–Zð–Zð–Zð–Zð–Zð–Zð–Zð–Zð–Zð–Zð–Zð–Zð–Zð–Zð–Zð–Zð–Zð–Zð–Zð–Zð–Zð–Zð–Zð–Zð–Zð–Zð–Zð–Zð–Zð–Zð–Zð–Zð–Zð–Zð–Zð–Zð–Zð–Zð–Zð–Zð–Zð–Zð–Zð–Zð–Zð–Zð–Zð–Zð–Zð–Zð–Zð–Zð–Zð–Zð–Zð–Zð–Zð–Zð–Zð–Zð–Zð–Zð–Zð–Zð–Zð–Zð–Zð–Zð–Zð–Zð–Zð–Zð–Zð–Zð–Zð–Zð–Zð–Zð¥Zð¥Zð¥Zð¥Zð¥Zð¥Zð¥Zð¥ið¥ið¥ið¥ið¥ið¥ið¥ið¥ið¥ið¥ið¥ið¥ið¥ið¥ið¥iÿ´iÿ´iÿ´iÿ´iÿ´iÿðÒÿðÒÿðÒÿðÒÿðÒÿðÒÿðÒÿðÒÿðÒÿðÒÿðÒÿðÒÿðÒÿðÒÿðÒÿðÒÿðÒÿðÒÿðÒÿðÒÿðÒÿðÒÿðÒÿðÒÿðÒÿðÒÿðÒÿðÒÿðÒÿðÒÿðÒÿðÒÿðÒÿðÒÿðÒÿðÒÿðÒÿðÒÿ´iÿ´iÿ´iÿ´iÿ´ið¥ið¥ið¥ið¥ið¥ið¥ið¥ið¥ið¥ið¥ið¥ið¥ið¥ið¥ið¥ið¥Zð¥Zð¥Zð¥Zð¥Zð¥Zð¥Zð–Zð–Zð–Zð–Zð–Zð–Zð–Zð–Zð–Zð–Zð–Zð–Zð–Zð–Zð–Zð–Zð–Zð–Zð–Zð–Zð–Zð–Zð–Zð–Zð–Zð–Zð–Zð–Zð–Zð–Zð–Zð–Zð–Zð–Zð–Zð–Zð–Zð–Zð–Zð–Zð–Zð–Zð–Zð–Zð–Zð–Zð–Zð–Zð–Zð–Zð–Zð–Zð–Zð–Zð–Zð–Zð–Zð–Zð–Zð–Zð–Zð–Zð–Zð–Zð–Zð–ZK-iK-ið–Zð–Zð–Zð–Zð–Zð–Zð–Zð–Zð–Zð–Zð–Zð–Zð–Zð–Zð–Zð–Zð–Zð–Zð–Zð–Zð–Zð–Zð–Zð–Zð–Z´¥¥´´´Ã´´ÃÃÃÒÃÃÒÒÒáÒÒááÒðááððáððáððáð–Zð–Zð–Zð–Zð–Zð–Zð–Zð–Zð–Zð–Zð–Zð–Zð–Zð–Zð–Zð–Zð–Zð–Zð–Zð–Zð–Zð–Zð–Zð–Zð–Zð–Zð–Zð–Zð–Zð–Zð–Zð–Zð–Zð–Zð–Zð–Zð–Zð–Zð–Zð–Zð–Zð–Zð–Zð–Zð–Zð–Zð–Zð–Zð–Zð–Zð–Zð–Zð–Zð–Zð–Zð–Zð–Zð–Zð–Zð–Zð–Zð–Zð–Zð–Zð–Zð–Zð–Zð–Zð–Zð–Zð–Zð–Zð–Zð–Zð–Zð–Zð–Zð–Zð–Zð–Zð–Zð–Zð–Zð–Zð–Zð–Zð–Zð–Zð–Zð–Zð–Zð–Zð–Zð–Zð–Zð–Zð–Zð–Zð–Zð–Zð–Zð–Zð–Zð–Zð–Zð–Zð–Zð–Zð–Zð–Zð–Zð–Zð–Zð–Zð–Zð–Zð–Zð–Zð¥Zð¥Zð¥Zð¥Zð¥Zð¥Zð¥Zð¥Zð¥Zð¥Zð¥Zð¥Zð¥Zÿ¥Zÿ¥iÿ¥iÿ¥iÿ¥iÿ¥iÿ¥iÿ¥iÿ¥iÿ¥iÿ¥iÿ¥iÿ´iÿ´iÿ´iÿ´iÿ´iÿ´iÿ´iÿðÒÿðÒÿðÒÿðÒÿðÒÿðÒÿðÒÿðÒÿðÒÿðÒÿðÒÿðÒÿðÒÿðÒÿðÒÿðÒÿðÒÿðÒÿðÒÿðÒÿðÒÿðÒÿðÒÿðÒÿðÒÿðÒÿðÒÿðÒÿðÒÿðÒÿðÒÿðÒÿðÒÿðÒÿðÒÿðÒÿðÒÿðÒÿ´iÿ´iÿ´iÿ´iÿ´iÿ´iÿ´iÿ¥iÿ¥iÿ¥iÿ¥iÿ¥iÿ¥iÿ¥iÿ¥iÿ¥iÿ¥iÿ¥iÿ¥Zð¥Zð¥Zð¥Zð¥Zð¥Zð¥Zð¥Zð¥Zð¥Zð¥Zð¥Zð¥Zð¥Zð–Zð–Zð–Zð–Zð–Zð–Zð–Zð–Zð–Zð–Zð–Zð–Zð–Zð–Zð–Zð–Zð–Zð–Zð–Zð–Zð–Zð–Zð–Zð–Zð–Zð–Zð–Zð–Zð–Zð–Zð–Zð–Zð–Zð–Zð–Zð–Zð–Zð–Zð–Zð–Zð–Zð–Zð–Zð–Zð–Zð–Zð–Zð–Zð–Zð–Zð–Zð–Zð–Zð–Zð–Zð–Zð–Zð–Zð–Zð–Zð–ZK-iK-iK-ið–Kð–Kð–Kð–Kð–Kð–Kð–Kð–Kð–Kð–Kð–Kð–Kð–Kð–Kð–Kð–Kð–Kð–Kð–Kð–Kð–Kð–Kð–Kð–K´¥¥´´´Ã´´ÃÃÃÒÃÃÒÒÒáÒÒááÒðááððáððáððáð–Kð–Kð–Kð–Kð–Kð–Kð–Kð–Kð–Kð–Kð–Kð–Kð–Kð–Kð–Kð–Kð–Kð–Kð–Kð–Kð–Kð–Kð–Kð–Kð–Kð–Kð–Kð–Kð–Zð–Zð–Zð–Zð–Zð–Zð–Zð–Zð–Zð–Zð–Zð–Zð–Zð–Zð–Zð–Zð–Zð–Zð–Zð–Zð–Zð–Zð–Zð–Zð–Zð–Zð–Zð–Zð–Zð–Zð–Zð–Zð–Zð–Zð–Zð–Zð–Zð–Zð–Zð–Zð–Zð–Zð–Zð–Zð–Zð–Zð–Zð–Zð–Zð–Zð–Zð–Zð–Zÿ–Zÿ–Zÿ–Zÿ–Zÿ–Zÿ–Zÿ–Zÿ–Zÿ–Zÿ–Zÿ–Zÿ–Zÿ–Zÿ–Zÿ–Zÿ–Zÿ–Zÿ–Zÿ–Zÿ–Zÿ–Zÿ–Zÿ–Zÿ–Zÿ–Zÿ–Zÿ–Zÿ–Zÿ–Zÿ–Zÿ–Zÿ–Zÿ¥Zÿ¥Zÿ¥Zÿ¥Zÿ¥Zÿ¥Zÿ¥Zÿ¥Zÿ¥Zÿ¥Zÿ¥Zÿ¥Zÿ¥Zÿ¥Zÿ¥Zÿ¥Zÿ¥Zÿ¥Zÿ¥Zÿ¥Zÿ¥Zÿ¥iÿ¥iÿ¥iÿ¥iÿ¥iÿ¥iÿ¥iÿ´iÿ´iÿ´iÿ´iÿ´iÿ´iÿ´iÿ´iÿ´iÿðÒÿðÒÿðÒÿðÒÿðÒÿðÒÿðÒÿðÒÿðÒÿðÒÿðÒÿðÒÿðÒÿðÒÿðÒÿðÒÿðÒÿðÒÿðÒÿðÒÿðÒÿðÒÿðÒÿðÒÿðÒÿðÒÿðÒÿðÒÿðÒÿðÒÿðÒÿðÒÿðÒÿðÒÿðÒÿðÒÿðÒÿðÒÿ´iÿ´iÿ´iÿ´iÿ´iÿ´iÿ´iÿ´iÿ´iÿ¥iÿ¥iÿ¥iÿ¥iÿ¥iÿ¥iÿ¥iÿ¥Zÿ¥Zÿ¥Zÿ¥Zÿ¥Zÿ¥Zÿ¥Zÿ¥Zÿ¥Zÿ¥Zÿ¥Zÿ¥Zÿ¥Zÿ¥Zÿ¥Zÿ¥Zÿ¥Zÿ¥Zÿ¥Zÿ¥Zÿ¥Zÿ–Zÿ–Zÿ–Zÿ–Zÿ–Zÿ–Zÿ–Zÿ–Zÿ–Zÿ–Zÿ–Zÿ–Zÿ–Zÿ–Zÿ–Zÿ–Zÿ–Zÿ–Zÿ–Zÿ–Zÿ–Zÿ–Zÿ–Zÿ–Zÿ–Zÿ–Zÿ–Zÿ–Zÿ–Zÿ–Zÿ–Zÿ–Zð–Zð–Zð–Zð–Zð–Zð–Zð–Zð–Zð–Zð–Zð–Zð–Zð–Zð–Zð–Zð–Zð–Zð–Zð–Zð–Zð–Zð–Zð–Zð–ZK-iK-iK-iK-iÿ–Kÿ–Kÿ–Kÿ–Kÿ–Kÿ–Kÿ–Kÿ–Kÿ–Kÿ–Kÿ–Kÿ–Kÿ–Kÿ–Kÿ–Kÿ–Kÿ–Kÿ–Kÿ–Kÿ–Kÿ–Kÿ–Kÿ–K´¥¥´´´Ã´´ÃÃÃÒÃÃÒÒÒáÒÒááÒðááððáððáððáÿ–Kÿ–Kÿ–Kÿ–Kÿ–Kÿ–Kÿ–Kÿ–Kÿ–Kÿ–Kÿ–Kÿ–Kÿ–Kÿ–Kÿ–Kÿ–Kÿ–Kÿ–Kÿ–Kÿ–Kÿ–Kÿ–Kÿ–Kÿ–Kÿ–Kÿ–Kÿ–Kÿ–Kÿ–Kÿ–Kÿ–Kÿ–Kÿ–Kÿ–Kÿ–Kÿ–Kÿ–Kÿ–Kÿ–Kÿ–Kÿ–Kÿ–Kÿ–Kÿ–Kÿ–Kÿ–Kÿ–Kÿ–Kÿ–Kÿ–Kÿ–Kÿ–Kÿ–Kÿ–Kÿ–Kÿ–Kÿ–Kÿ–Kÿ–Kÿ–Kÿ–Kÿ–Kÿ–Kÿ–Kÿ–Kÿ–Zÿ–Zÿ–Zÿ–Zÿ–Zÿ–Zÿ–Zÿ–Zÿ–Zÿ–Zÿ–Zÿ–Zÿ–Zÿ–Zÿ–Zÿ–Zÿ–Zÿ–Zÿ–Zÿ–Zÿ–Zÿ–Zÿ–Zÿ–Zÿ–Zÿ–Zÿ–Zÿ–Zÿ–Zÿ–Zÿ–Zÿ–Zÿ–Zÿ–Zÿ–Zÿ–Zÿ–Zÿ–Zÿ–Zÿ–Zÿ–Zÿ–Zÿ¥Zÿ¥Zÿ¥Zÿ¥Zÿ¥Zÿ¥Zÿ¥Zÿ¥Zÿ¥Zÿ¥Zÿ¥Zÿ¥Zÿ¥Zÿ¥Zÿ¥Zÿ¥Zÿ¥Zÿ¥Zÿ¥Zÿ¥Zÿ¥Zÿ¥Zÿ¥Zÿ¥Zÿ¥Zÿ¥Zÿ¥Zÿ¥Zÿ¥Zÿ¥iÿ¥iÿ¥iÿ´iÿ´iÿ´iÿ´iÿ´iÿ´iÿ´iÿ´iÿ´iÿ´iÿðÒÿðÒÿðÒÿðÒÿðÒÿðÒÿðÒÿðÒÿðÒÿðÒÿðÒÿðÒÿðÒÿðÒÿðÒÿðÒÿðÒÿðÒÿðÒÿðÒÿðÒÿðÒÿðÒÿðÒÿðÒÿðÒÿðÒÿðÒÿðÒÿðÒÿðÒÿðÒÿðÒÿðÒÿðÒÿðÒÿðÒÿðÒÿðÒÿðÒÿ´iÿ´iÿ´iÿ´iÿ´iÿ´iÿ´iÿ´iÿ´iÿ´iÿ¥iÿ¥iÿ¥iÿ¥Zÿ¥Zÿ¥Zÿ¥Zÿ¥Zÿ¥Zÿ¥Zÿ¥Zÿ¥Zÿ¥Zÿ¥Zÿ¥Zÿ¥Zÿ¥Zÿ¥Zÿ¥Zÿ¥Zÿ¥Zÿ¥Zÿ¥Zÿ¥Zÿ¥Zÿ¥Zÿ¥Zÿ¥Zÿ¥Zÿ¥Zÿ¥Zÿ¥Zÿ–Zÿ–Zÿ–Zÿ–Zÿ–Zÿ–Zÿ–Zÿ–Zÿ–Zÿ–Zÿ–Zÿ–Zÿ–Zÿ–Zÿ–Zÿ–Zÿ–Zÿ–Zÿ–Zÿ–Zÿ–Zÿ–Zÿ–Zÿ–Zÿ–Zÿ–Zÿ–Zÿ–Zÿ–Zÿ–Zÿ–Zÿ–Zÿ–Zÿ–Zÿ–Zÿ–Zÿ–Zÿ–Zÿ–Zÿ–Zÿ–Zÿ–Zÿ–Kÿ–Kÿ–Kÿ–Kÿ–Kÿ–Kÿ–Kÿ–KK-ZK-ZK-ZK-ZK-Zÿ–Kÿ–Kÿ–Kÿ–Kÿ–Kÿ–Kÿ–Kÿ–Kÿ–Kÿ–Kÿ–Kÿ–Kÿ–Kÿ–Kÿ–Kÿ–Kÿ–Kÿ–Kÿ–Kÿ–Kÿ–Kÿ–K´¥¥´´´Ã´´ÃÃÃÒÃÃÒÒÒáÒÒááÒðááððáððáððáÿ–Kÿ–Kÿ–Kÿ–Kÿ–Kÿ–Kÿ–Kÿ–Kÿ–Kÿ–Kÿ–Kÿ–Kÿ–Kÿ–Kÿ–Kÿ–Kÿ–Kÿ–Kÿ–Kÿ–Kÿ–Kÿ–Kÿ–Kÿ–Kÿ–Kÿ–Kÿ–Kÿ–Kÿ–Kÿ–Kÿ–Kÿ–Kÿ–Kÿ–Kÿ–Kÿ–Kÿ–Kÿ–Kÿ–Kÿ–Kÿ–Kÿ–Kÿ–Kÿ–Kÿ–Kÿ–Kÿ–Kÿ–Kÿ–Kÿ–Kÿ–Kÿ–Kÿ–Kÿ–Kÿ–Kÿ–Kÿ–Kÿ–Kÿ–Kÿ–Kÿ–Kÿ–Kÿ–Kÿ–Kÿ–Kÿ–Zÿ–Zÿ–Zÿ–Zÿ–Zÿ–Zÿ–Zÿ–Zÿ–Zÿ–Zÿ–Zÿ–Zÿ–Zÿ–Zÿ–Zÿ–Zÿ–Zÿ–Zÿ–Zÿ–Zÿ–Zÿ–Zÿ–Zÿ–Zÿ–Zÿ–Zÿ–Zÿ–Zÿ–Zÿ–Zÿ–Zÿ–Zÿ–Zÿ–Zÿ¥Zÿ¥Zÿ¥Zÿ¥Zÿ¥Zÿ¥Zÿ¥Zÿ¥Zÿ¥Zÿ¥Zÿ¥Zÿ¥Zÿ¥Zÿ¥Zÿ¥Zÿ¥Zÿ¥Zÿ¥Zÿ¥Zÿ¥Zÿ¥Zÿ¥Zÿ¥Zÿ¥Zÿ¥Zÿ¥Zÿ¥Zÿ¥Zÿ¥Zÿ¥Zÿ¥Zÿ¥Zÿ¥Zÿ¥Zÿ¥Zÿ¥Zÿ¥Zÿ¥iÿ´iÿ´iÿ´iÿ´iÿ´iÿ´iÿ´iÿ´iÿ´iÿ´iÿ´iÿ´iÿðÒÿðÒÿðÒÿðÒÿðÒÿðÒÿðÒÿðÒÿðÒÿðÒÿðÒÿðÒÿðÒÿðÒÿðÒÿðÒÿðÒÿðÒÿðÒÿðÒÿðÒÿðÒÿðÒÿðÒÿðÒÿðÒÿðÒÿðÒÿðÒÿðÒÿðÒÿðÒÿðÒÿðÒÿðÒÿðÒÿðÒÿðÒÿðÒÿðÒÿ´iÿ´iÿ´iÿ´iÿ´iÿ´iÿ´iÿ´iÿ´iÿ´iÿ´iÿ´iÿ¥iÿ¥Zÿ¥Zÿ¥Zÿ¥Zÿ¥Zÿ¥Zÿ¥Zÿ¥Zÿ¥Zÿ¥Zÿ¥Zÿ¥Zÿ¥Zÿ¥Zÿ¥Zÿ¥Zÿ¥Zÿ¥Zÿ¥Zÿ¥Zÿ¥Zÿ¥Zÿ¥Zÿ¥Zÿ¥Zÿ¥Zÿ¥Zÿ¥Zÿ¥Zÿ¥Zÿ¥Zÿ¥Zÿ¥Zÿ¥Zÿ¥Zÿ¥Zÿ¥Zÿ–Zÿ–Zÿ–Zÿ–Zÿ–Zÿ–Zÿ–Zÿ–Zÿ–Zÿ–Zÿ–Zÿ–Zÿ–Zÿ–Zÿ–Zÿ–Zÿ–Zÿ–Zÿ–Zÿ–Zÿ–Zÿ–Zÿ–Zÿ–Zÿ–Zÿ–Zÿ–Zÿ–Zÿ–Zÿ–Zÿ–Zÿ–Zÿ–Zÿ–Zÿ–Kÿ–Kÿ–Kÿ–Kÿ–Kÿ–Kÿ–Kÿ–KK-ZK-ZK-ZK-ZK-ZK-Zÿ–Kÿ–Kÿ–Kÿ–Kÿ–Kÿ–Kÿ–Kÿ–Kÿ–Kÿ–Kÿ–Kÿ–Kÿ–Kÿ–Kÿ–Kÿ–Kÿ–Kÿ–Kÿ–Kÿ–Kÿ–K´¥¥´´´Ã´´ÃÃÃÒÃÃÒÒÒáÒÒááÒðááððáððáððáÿ–Kÿ–Kÿ–Kÿ–Kÿ–Kÿ–Kÿ–Kÿ–Kÿ–Kÿ–Kÿ–Kÿ–Kÿ–Kÿ–Kÿ–Kÿ–Kÿ–Kÿ–Kÿ–Kÿ–Kÿ–Kÿ–Kÿ–Kÿ–Kÿ–Kÿ–Kÿ–KK-ZK-ZK-ZK-ZK-ZK-ZK-ZK-Zÿ–Zÿ–Zÿ–Zÿ–Zÿ–Zÿ–Zÿ–Zÿ–Zÿ–Zÿ–Zÿ–Zÿ–Zÿ–Zÿ–Zÿ–Zÿ–Zÿ–Zÿ–Zÿ–Zÿ–Zÿ–Zÿ–Zÿ–Zÿ–Zÿ–Zÿ–Zÿ–Zÿ–Zÿ–Zÿ–Zÿ–Zÿ–Zÿ–Zÿ–Zÿ–Zÿ–Zÿ–Zÿ–Zÿ–Zÿ–Zÿ–Zÿ–Zÿ–Zÿ–Zÿ–Zÿ–Zÿ–Zÿ–Zÿ–Zÿ–Zÿ–Zÿ–Zÿ–Zÿ–Zÿ–Zÿ¥Zÿ¥Zÿ¥Zÿ¥Zÿ¥Zÿ¥Zÿ¥Zÿ¥Zÿ¥Zÿ¥Zÿ¥Zÿ¥Zÿ¥Zÿ¥Zÿ¥Zÿ¥Zÿ¥Zÿ¥Zÿ¥Zÿ¥Zÿ¥Zÿ¥Zÿ¥Zÿ¥Zÿ¥Zÿ¥Zÿ¥Zÿ¥Zÿ¥Zÿ¥Zÿ¥Zÿ¥Zÿ¥Zÿ¥Zÿ¥Zÿ¥Zÿ¥Zÿ¥Zÿ¥Zÿ¥Zÿ¥Zÿ¥Zÿ¥Zÿ¥Zÿ¥iÿ´iÿ´iÿ´iÿ´iÿ´iÿ´iÿ´iÿ´iÿ´iÿ´iÿ´iÿ´iÿ´iÿ´iÿðÒÿðÒÿðÒÿðÒÿðÒÿðÒÿðÒÿðÒÿðÒÿðÒÿðÒÿðÒÿðÒÿðÒÿðÒÿðÒÿðÒÿðÒÿðÒÿðÒÿðÒÿðÒÿðÒÿðÒÿðÒÿðÒÿðÒÿðÒÿðÒÿðÒÿðÒÿðÒÿðÒÿðÒÿðÒÿðÒÿðÒÿðÒÿðÒÿðÒÿ´iÿ´iÿ´iÿ´iÿ´iÿ´iÿ´iÿ´iÿ´iÿ´iÿ´iÿ´iÿ´iÿ´iÿ¥iÿ¥Zÿ¥Zÿ¥Zÿ¥Zÿ¥Zÿ¥Zÿ¥Zÿ¥Zÿ¥Zÿ¥Zÿ¥Zÿ¥Zÿ¥Zÿ¥Zÿ¥Zÿ¥Zÿ¥Zÿ¥Zÿ¥Zÿ¥Zÿ¥Zÿ¥Zÿ¥Zÿ¥Zÿ¥Zÿ¥Zÿ¥Zÿ¥Zÿ¥Zÿ¥Zÿ¥Zÿ¥Zÿ¥Zÿ¥Zÿ¥Zÿ¥Zÿ¥Zÿ¥Zÿ¥Zÿ¥Zÿ¥Zÿ¥Zÿ¥Zÿ¥Zÿ–Zÿ–Zÿ–Zÿ–Zÿ–Zÿ–Zÿ–Zÿ–Zÿ–Zÿ–Zÿ–Zÿ–Zÿ–Zÿ–Zÿ–Zÿ–Zÿ–Zÿ–Zÿ–Zÿ–Zÿ–Zÿ–Zÿ–Zÿ–Zÿ–Zÿ–Zÿ–Zÿ–Zÿ–Zÿ–Zÿ–Zÿ–Zÿ–ZK-ZK-ZK-ZK-ZK-ZK-ZK-Zÿ–Zÿ–Zÿ–Zÿ–Zÿ–Zÿ–Zÿ–Zÿ–Zÿ–Zÿ–Zÿ–Zÿ–Zÿ–Zÿ–Zÿ–Zÿ–Zÿ–Zÿ–Zÿ–Zÿ–Z´¥¥´´´Ã´´ÃÃÃÒÃÃÒÒÒáÒÒááÒðááððáððáððáÿ–Zÿ–Zÿ–Zÿ–Zÿ–Zÿ–Zÿ–Zÿ–Zÿ–Zÿ–Zÿ–Zÿ–Zÿ–Zÿ–Zÿ–Zÿ–Zÿ–Zÿ–Zÿ–Zÿ–Zÿ–Zÿ–Zÿ–Zÿ–ZK-ZK-ZK-ZK-ZK-ZK-ZK-ZK-ZK-ZK-ZK-ZK-ZK-ZK-Zÿ–Zÿ–Zÿ–Zÿ–Zÿ–Zÿ–Zÿ–Zÿ–Zÿ–Zÿ–Zÿ–Zÿ–Zÿ–Zÿ–Zÿ–Zÿ–Zÿ–Zÿ–Zÿ–Zÿ–Zÿ–Zÿ–Zÿ–Zÿ–Zÿ–Zÿ–Zÿ–Zÿ–Zÿ–Zÿ–Zÿ–Zÿ–Zÿ–Zÿ–Zÿ–Zÿ–Zÿ–Zÿ–Zÿ¥Zÿ¥Zÿ¥Zÿ¥Zÿ¥Zÿ¥Zÿ¥Zÿ¥Zÿ¥Zÿ¥Zÿ¥Zÿ¥Zÿ¥Zÿ¥Zÿ¥Zÿ¥Zÿ¥Zÿ¥Zÿ¥Zÿ¥Zÿ¥Zÿ¥Zÿ¥Zÿ¥Zÿ¥Zÿ¥Zÿ¥Zÿ¥Zÿ¥Zÿ¥Zÿ¥Zÿ¥Zÿ¥Zÿ¥Zÿ¥Zÿ¥Zÿ¥Zÿ¥Zÿ¥Zÿ¥Zÿ¥Zÿ¥Zÿ¥Zÿ¥Zÿ¥Zÿ¥Zÿ¥Zÿ¥Zÿ¥Zÿ¥Zÿ¥Zÿ¥Zÿ¥Zÿ¥Zÿ¥Zÿ¥Zÿ¥iÿ´iÿ´iÿ´iÿ´iÿ´iÿ´iÿ´iÿ´iÿ´iÿ´iÿ´iÿ´iÿ´iÿ´iÿ´iÿ´iÿðÒÿðÒÿðÒÿðÒÿðÒÿðÒÿðÒÿðÒÿðÒÿðÒÿðÒÿðÒÿðÒÿðÒÿðÒÿðÒÿðÒÿðÒÿðÒÿðÒÿðÒÿðÒÿðÒÿðÒÿðÒÿðÒÿðÒÿðÒÿðÒÿðÒÿðÒÿðÒÿðÒÿðÒÿðÒÿðÒÿðÒÿðÒÿðÒÿðÒÿ´iÿ´iÿ´iÿ´iÿ´iÿ´iÿ´iÿ´iÿ´iÿ´iÿ´iÿ´iÿ´iÿ´iÿ´iÿ´iÿ¥iÿ¥Zÿ¥Zÿ¥Zÿ¥Zÿ¥Zÿ¥Zÿ¥Zÿ¥Zÿ¥Zÿ¥Zÿ¥Zÿ¥Zÿ¥Zÿ¥Zÿ¥Zÿ¥Zÿ¥Zÿ¥Zÿ¥Zÿ¥Zÿ¥Zÿ¥Zÿ¥Zÿ¥Zÿ¥Zÿ¥Zÿ¥Zÿ¥Zÿ¥Zÿ¥Zÿ¥Zÿ¥Zÿ¥Zÿ¥Zÿ¥Zÿ¥Zÿ¥Zÿ¥Zÿ¥Zÿ¥Zÿ¥Zÿ¥Zÿ¥Zÿ¥Zÿ¥Zÿ¥Zÿ¥Zÿ¥Zÿ¥Zÿ¥Zÿ¥Zÿ¥Zÿ¥Zÿ¥Zÿ¥Zÿ¥Zÿ–Zÿ–Zÿ–Zÿ–Zÿ–Zÿ–Zÿ–Zÿ–Zÿ–Zÿ–Zÿ–Zÿ–Zÿ–Zÿ–Zÿ–Zÿ–Zÿ–Zÿ–Zÿ–Z<-Z<-Z<-Z<-Z<-Z<-Z<-Z<-Z<-Zÿ–Zÿ–Zÿ–Zÿ–Zÿ–Zÿ–Zÿ–Zÿ–Zÿ–Zÿ–Zÿ–Zÿ–Zÿ–Zÿ–Zÿ–Zÿ–Zÿ–Zÿ–Z´¥¥´´´Ã´´ÃÃÃÒÃÃÒÒÒáÒÒááÒðááððáððáððáÿ–Zÿ–Zÿ–Zÿ–Zÿ–Zÿ–Zÿ–Zÿ–Zÿ–Zÿ–Zÿ–Zÿ–Zÿ–Zÿ–Zÿ–Zÿ–Zÿ–Zÿ–Zÿ–Zÿ–Zÿ–Zÿ–Zÿ–Z<-Z<-Z<-Z<-Z<-Z<-Z<-Z<-Z<-Z<-Z<-Z<-Z<-Z<-Z<-Z<-Z<-Zÿ–Zÿ–Zÿ–Zÿ–Zÿ–Zÿ–Zÿ–Zÿ–Zÿ–Zÿ¥Zÿ¥Zÿ¥Zÿ¥Zÿ¥Zÿ¥Zÿ¥Zÿ¥Zÿ¥Zÿ¥Zÿ¥Zÿ¥Zÿ¥Zÿ¥Zÿ¥Zÿ¥Zÿ¥Zÿ¥Zÿ¥Zÿ¥Zÿ¥Zÿ¥Zÿ¥Zÿ¥Zÿ¥Zÿ¥Zÿ¥Zÿ¥Zÿ¥Zÿ¥Zÿ¥Zÿ¥Zÿ¥Zÿ¥Zÿ¥Zÿ¥Zÿ¥Zÿ¥Zÿ¥Zÿ¥Zÿ¥Zÿ¥Zÿ¥Zÿ¥Zÿ¥Zÿ¥Zÿ¥Zÿ¥Zÿ¥Zÿ¥Zÿ¥Zÿ¥Zÿ¥Zÿ¥Zÿ¥Zÿ¥Zÿ¥Zÿ¥Zÿ¥Zÿ¥Zÿ¥Zÿ¥Zÿ¥Zÿ¥Zÿ¥Zÿ¥Zÿ¥Zÿ¥Zÿ¥Zÿ¥Zÿ¥Zÿ¥Zÿ¥Zÿ¥Zÿ¥Zÿ¥Zÿ¥Zÿ¥Zÿ¥Zÿ¥Zÿ¥Zÿ´iÿ´iÿ´iÿ´iÿ´iÿ´iÿ´iÿ´iÿ´iÿ´iÿ´iÿ´iÿ´iÿ´iÿ´iÿ´iÿ´iÿ´iÿ´iÿðÒÿðÒÿðÒÿðÒÿðÒÿðÒÿðÒÿðÒÿðÒÿðÒÿðÒÿðÒÿðÒÿðÒÿðÒÿðÒÿðÒÿðÒÿðÒÿðÒÿðÒÿðÒÿðÒÿðÒÿðÒÿðÒÿðÒÿðÒÿðÒÿðÒÿðÒÿðÒÿðÒÿðÒÿðÒÿðÒÿðÒÿðÒÿðÒÿðÒÿ´iÿ´iÿ´iÿ´iÿ´iÿ´iÿ´iÿ´iÿ´iÿ´iÿ´iÿ´iÿ´iÿ´iÿ´iÿ´iÿ´iÿ´iÿ´iÿ¥Zÿ¥Zÿ¥Zÿ¥Zÿ¥Zÿ¥Zÿ¥Zÿ¥Zÿ¥Zÿ¥Zÿ¥Zÿ¥Zÿ¥Zÿ¥Zÿ¥Zÿ¥Zÿ¥Zÿ¥Zÿ¥Zÿ¥Zÿ¥Zÿ¥Zÿ¥Zÿ¥Zÿ¥Zÿ¥Zÿ¥Zÿ¥Zÿ¥Zÿ¥Zÿ¥Zÿ¥Zÿ¥Zÿ¥Zÿ¥Zÿ¥Zÿ¥Zÿ¥Zÿ¥Zÿ¥Zÿ¥Zÿ¥Zÿ¥Zÿ¥Zÿ¥Zÿ¥Zÿ¥Zÿ¥Zÿ¥Zÿ¥Zÿ¥Zÿ¥Zÿ¥Zÿ¥Zÿ¥Zÿ¥Zÿ¥Zÿ¥Zÿ¥Zÿ¥Zÿ¥Zÿ¥Zÿ¥Zÿ¥Zÿ¥Zÿ¥Zÿ¥Zÿ¥Zÿ¥Zÿ¥Zÿ¥Zÿ¥Zÿ¥Z<-Z<-Z<-Z<-Z<-Z<-Z<-Z<-Z<-Z<-Z<-Zÿ¥Zÿ¥Zÿ¥Zÿ¥Zÿ¥Zÿ¥Zÿ¥Zÿ¥Zÿ¥Zÿ¥Zÿ¥Zÿ¥Zÿ¥Zÿ¥Zÿ¥Zÿ¥Z¥-¥-¥-´-´-Ã-Ã--Ò--Ò--Ò--Ò--Ò--ÿ¥Zÿ¥Zÿ¥Zÿ¥Zÿ¥Zÿ¥Zÿ¥Zÿ¥Zÿ¥Zÿ¥Zÿ¥Zÿ¥Zÿ¥Zÿ¥Zÿ¥Zÿ¥Zÿ¥Zÿ¥Zÿ¥Zÿ¥Zÿ¥Z<-Z<-Z<-Z<-Z<-Z<-Z<-Z<-Z<-Z<-Z<-Z<-Z<-Z<-Z<-Z<-Z<-Z<-Z<-Z<-Zÿ¥Zÿ¥Zÿ¥Zÿ¥Zÿ¥Zÿ¥Zÿ¥Zÿ¥Zÿ¥Zÿ¥Zÿ¥Zÿ¥Zÿ¥Zÿ¥Zÿ¥Zÿ¥Zÿ¥Zÿ¥Zÿ¥Zÿ¥Zÿ¥Zÿ¥Zÿ¥Zÿ¥Zÿ¥Zÿ¥Zÿ¥Zÿ¥Zÿ¥Zÿ¥Zÿ¥Zÿ¥Zÿ¥Zÿ¥Zÿ¥Zÿ¥Zÿ¥Zÿ¥Zÿ¥Zÿ¥Zÿ¥Zÿ¥Zÿ¥Zÿ¥Zÿ¥Zÿ¥Zÿ¥Zÿ¥Zÿ¥Zÿ¥Zÿ¥Zÿ¥Zÿ¥Zÿ¥Zÿ¥Zÿ¥Zÿ¥Zÿ¥Zÿ¥Zÿ¥Zÿ¥Zÿ¥Zÿ¥Zÿ¥Zÿ¥Zÿ¥Zÿ¥Zÿ¥Zÿ¥Zÿ¥Zÿ¥Zÿ¥Zÿ¥Zÿ¥Zÿ¥Zÿ¥Zÿ¥Zÿ¥Zÿ¥Zÿ¥Zÿ¥Zÿ¥Zÿ¥Zÿ¥Zÿ¥Zÿ¥Zÿ´iÿ´iÿ´iÿ´iÿ´iÿ´iÿ´iÿ´iÿ´iÿ´iÿ´iÿ´iÿ´iÿ´iÿ´iÿ´iÿ´iÿ´iÿ´iÿ´iÿ´iÿ´iÿðÒÿðÒÿðÒÿðÒÿðÒÿðÒÿðÒÿðÒÿðÒÿðÒÿðÒÿðÒÿðÒÿðÒÿðÒÿðÒÿðÒÿðÒÿðÒÿðÒÿðÒÿðÒÿðÒÿðÒÿðÒÿðÒÿðÒÿðÒÿðÒÿðÒÿðÒÿðÒÿðÒÿðÒÿðÒÿðÒÿðÒÿðÒÿðÒÿðÒÿ´iÿ´iÿ´iÿ´iÿ´iÿ´iÿ´iÿ´iÿ´iÿ´iÿ´iÿ´iÿ´iÿ´iÿ´iÿ´iÿ´iÿ´iÿ´iÿ´iÿ´iÿ´iÿ¥Zÿ¥Zÿ¥Zÿ¥Zÿ¥Zÿ¥Zÿ¥Zÿ¥Zÿ¥Zÿ¥Zÿ¥Zÿ¥Zÿ¥Zÿ¥Zÿ¥Zÿ¥Zÿ¥Zÿ¥Zÿ¥Zÿ¥Zÿ¥Zÿ¥Zÿ¥Zÿ¥Zÿ¥Zÿ¥Zÿ¥Zÿ¥Zÿ¥Zÿ¥Zÿ¥Zÿ¥Zÿ¥Zÿ¥Zÿ¥Zÿ¥Zÿ¥Zÿ¥Zÿ¥Zÿ¥Zÿ¥Zÿ¥Zÿ¥Zÿ¥Zÿ¥Zÿ¥Zÿ¥Zÿ¥Zÿ¥Zÿ¥Zÿ¥Zÿ¥Zÿ¥Zÿ¥Zÿ¥Zÿ¥Zÿ¥Zÿ¥Zÿ¥Zÿ¥Zÿ¥Zÿ¥Zÿ¥Zÿ¥Zÿ¥Zÿ¥Zÿ¥Zÿ¥Zÿ¥Zÿ¥Z<-Z<-Z<-Z<-Z<-Z<-Z<-Z<-Z<-Z<-Z<-Z<-Z<-Zÿ¥Zÿ¥Zÿ¥Zÿ¥Zÿ¥Zÿ¥Zÿ¥Zÿ¥Zÿ¥Zÿ¥Zÿ¥Zÿ¥Zÿ¥Z–-¥-¥-¥-´-´-Ã-Ã--Ò--Ò--Ò--Ò--Ò--Ò--ÿ¥Zÿ¥Zÿ¥Zÿ¥Zÿ¥Zÿ¥Zÿ¥Zÿ¥Zÿ¥Zÿ¥Zÿ¥Zÿ¥Zÿ¥Zÿ¥Zÿ¥Zÿ¥Zÿ¥Zÿ¥Zÿ¥Z<-Z<-Z<-Z<-Z<-Z<-Z<-Z<-Z<-Z<-Z<-Z<-Z<-Z<-Z<-Z<-Z<-Z<-Z<-Z<-Z<-Z<-Z<-Zÿ¥Zÿ¥Zÿ¥Zÿ¥Zÿ¥Zÿ¥Zÿ¥Zÿ¥Zÿ¥Zÿ¥Zÿ¥Zÿ¥Zÿ¥Zÿ¥Zÿ¥Zÿ¥Zÿ¥Zÿ¥Zÿ¥Zÿ¥Zÿ¥Zÿ¥Zÿ¥Zÿ¥Zÿ¥Zÿ¥Zÿ¥Zÿ¥Zÿ¥Zÿ¥Zÿ¥Zÿ¥Zÿ¥Zÿ¥Zÿ¥Zÿ¥Zÿ¥Zÿ¥Zÿ¥Zÿ¥Zÿ¥Zÿ¥Zÿ¥Zÿ¥Zÿ¥Zÿ¥Zÿ¥Zÿ¥Zÿ¥Zÿ¥Zÿ¥Zÿ¥Zÿ¥Zÿ¥Zÿ¥Zÿ¥Zÿ¥Zÿ¥Zÿ¥Zÿ¥Zÿ¥Zÿ¥Zÿ¥Zÿ¥Zÿ¥Zÿ¥Zÿ¥Zÿ¥Zÿ¥Zÿ¥Zÿ¥Zÿ¥Zÿ¥Zÿ¥Zÿ¥Zÿ¥Zÿ¥Zÿ¥Zÿ¥Zÿ¥Zÿ¥Zÿ´iÿ´iÿ´iÿ´iÿ´iÿ´iÿ´iÿ´iÿ´iÿ´iÿ´iÿ´iÿ´iÿ´iÿ´iÿ´iÿ´iÿ´iÿ´iÿ´iÿ´iÿ´iÿ´iÿ´iÿ´iÿðÒÿðÒÿðÒÿðÒÿðÒÿðÒÿðÒÿðÒÿðÒÿðÒÿðÒÿðÒÿðÒÿðÒÿðÒÿðÒÿðÒÿðÒÿðÒÿðÒÿðÒÿðÒÿðÒÿðÒÿðÒÿðÒÿðÒÿðÒÿðÒÿðÒÿðÒÿðÒÿðÒÿðÒÿðÒÿðÒÿðÒÿðÒÿðÒÿðÒÿ´iÿ´iÿ´iÿ´iÿ´iÿ´iÿ´iÿ´iÿ´iÿ´iÿ´iÿ´iÿ´iÿ´iÿ´iÿ´iÿ´iÿ´iÿ´iÿ´iÿ´iÿ´iÿ´iÿ´iÿ´iÿ¥Zÿ¥Zÿ¥Zÿ¥Zÿ¥Zÿ¥Zÿ¥Zÿ¥Zÿ¥Zÿ¥Zÿ¥Zÿ¥Zÿ¥Zÿ¥Zÿ¥Zÿ¥Zÿ¥Zÿ¥Zÿ¥Zÿ¥Zÿ¥Zÿ¥Zÿ¥Zÿ¥Zÿ¥Zÿ¥Zÿ¥Zÿ¥Zÿ¥Zÿ¥Zÿ¥Zÿ¥Zÿ¥Zÿ¥Zÿ¥Zÿ¥Zÿ¥Zÿ¥Zÿ¥Zÿ¥Zÿ¥Zÿ¥Zÿ¥Zÿ¥Zÿ¥Zÿ¥Zÿ¥Zÿ¥Zÿ¥Zÿ¥Zÿ¥Zÿ¥Zÿ¥Zÿ¥Zÿ¥Zÿ¥Zÿ¥Zÿ¥Zÿ¥Zÿ¥Zÿ¥Zÿ¥Zÿ¥Zÿ¥Zÿ¥Zÿ¥Zÿ¥Z<-Z<-Z<-Z<-Z<-Z<-Z<-Z<-Z<-Z<-Z<-Z<-Z<-Z<-Z<-Z<-Z<-Z<-Z<-Z<-Z<-Z<-Z<-Z<-Z<-Z<-Z–-¥-¥-¥-´-´-Ã-Ã--Ò--Ò--Ò--Ò--Ò--Ò--ÿ¥Zÿ¥Zÿ¥Zÿ¥Zÿ¥Zÿ¥Zÿ¥Zÿ¥Zÿ¥Zÿ¥Zÿ¥Zÿ¥Zÿ¥Zÿ¥Zÿ¥Zÿ¥Zÿ¥Zÿ¥Z<-Z<-Z<-Z<-Z<-Z<-Z<-Z<-Z<-Z<-Z<-Z<-Z<-Z<-Z<-Z<-Z<-Z<-Z<-Z<-Z<-Z<-Z<-Z<-Z<-Z<-Zÿ¥Zÿ¥Zÿ¥Zÿ¥Zÿ¥Zÿ¥Zÿ¥Zÿ¥Zÿ¥Zÿ¥Zÿ¥Zÿ¥Zÿ¥Zÿ¥Zÿ¥Zÿ¥Zÿ¥Zÿ¥Zÿ¥Zÿ¥Zÿ¥Zÿ¥Zÿ¥Zÿ¥Zÿ¥Zÿ¥Zÿ¥Zÿ¥Zÿ¥Zÿ¥Zÿ¥Zÿ¥Zÿ¥Zÿ¥Zÿ¥Zÿ¥Zÿ¥Zÿ¥Zÿ¥Zÿ¥Zÿ¥Zÿ¥Zÿ¥Zÿ¥Zÿ¥Zÿ¥Zÿ¥Zÿ¥Zÿ¥Zÿ¥Zÿ¥Zÿ¥Zÿ¥Zÿ¥Zÿ¥Zÿ¥Zÿ¥Zÿ¥Zÿ¥Zÿ¥Zÿ¥Zÿ¥Zÿ¥Zÿ¥Zÿ¥Zÿ¥Zÿ¥Zÿ¥Zÿ¥Zÿ¥Zÿ¥Zÿ¥Zÿ¥Zÿ¥Zÿ¥Zÿ´Zÿ´iÿ´iÿ´iÿ´iÿ´iÿ´iÿ´iÿ´iÿ´iÿ´iÿ´iÿ´iÿ´iÿ´iÿ´iÿ´iÿ´iÿ´iÿ´iÿ´iÿ´iÿ´iÿ´iÿ´iÿ´iÿ´iÿ´iÿÃiÿðÒÿðÒÿðÒÿðÒÿðÒÿðÒÿðÒÿðÒÿðÒÿðÒÿðÒÿðÒÿðÒÿðÒÿðÒÿðÒÿðÒÿðÒÿðÒÿðÒÿðÒÿðÒÿðÒÿðÒÿðÒÿðÒÿðÒÿðÒÿðÒÿðÒÿðÒÿðÒÿðÒÿðÒÿðÒÿðÒÿðÒÿðÒÿðÒÿðÒÿÃiÿ´iÿ´iÿ´iÿ´iÿ´iÿ´iÿ´iÿ´iÿ´iÿ´iÿ´iÿ´iÿ´iÿ´iÿ´iÿ´iÿ´iÿ´iÿ´iÿ´iÿ´iÿ´iÿ´iÿ´iÿ´iÿ´iÿ´iÿ´Zÿ¥Zÿ¥Zÿ¥Zÿ¥Zÿ¥Zÿ¥Zÿ¥Zÿ¥Zÿ¥Zÿ¥Zÿ¥Zÿ¥Zÿ¥Zÿ¥Zÿ¥Zÿ¥Zÿ¥Zÿ¥Zÿ¥Zÿ¥Zÿ¥Zÿ¥Zÿ¥Zÿ¥Zÿ¥Zÿ¥Zÿ¥Zÿ¥Zÿ¥Zÿ¥Zÿ¥Zÿ¥Zÿ¥Zÿ¥Zÿ¥Zÿ¥Zÿ¥Zÿ¥Zÿ¥Zÿ¥Zÿ¥Zÿ¥Zÿ¥Zÿ¥Zÿ¥Zÿ¥Zÿ¥Zÿ¥Zÿ¥Zÿ¥Zÿ¥Zÿ¥Zÿ¥Zÿ¥Zÿ¥Zÿ¥Zÿ¥Zÿ¥Zÿ¥Zÿ¥Zÿ¥Zÿ¥Zÿ¥Z<-Z<-Z<-Z<-Z<-Z<-Z<-Z<-Z<-Z<-Z<-Z<-Z<-Z<-Z<-Z<-Z<-Z<-Z<-Z<-Z<-Z<-Z<-Z<-Z<-Z<-Z–-¥-¥-¥-´-´-Ã-Ã--Ò--Ò--Ò--Ò--Ò--Ò--ÿ¥Zÿ¥Zÿ¥Zÿ¥Zÿ¥Zÿ¥Zÿ¥Zÿ¥Zÿ¥Zÿ¥Zÿ¥Zÿ¥Zÿ¥Zÿ¥Zÿ¥Zÿ¥Z<-Z<-Z<-Z<-Z<-Z<-Z<-Z<-Z<-Z<-Z<-Z<-Z<-Z<-Z<-Z<-Z<-Z<-Z<-Z<-Z<-Z<-Z<-Z<-Z<-Z<-Z<-Z<-Z<-Z<-Z<-Zÿ¥Zÿ¥Zÿ¥Zÿ¥Zÿ¥Zÿ¥Zÿ¥Zÿ¥Zÿ¥Zÿ¥Zÿ¥Zÿ¥Zÿ¥Zÿ¥Zÿ¥Zÿ¥Zÿ¥Zÿ¥Zÿ¥Zÿ¥Zÿ¥Zÿ¥Zÿ¥Zÿ¥Zÿ¥Zÿ¥Zÿ¥Zÿ¥Zÿ¥Zÿ¥Zÿ¥Zÿ¥Zÿ¥Zÿ¥Zÿ¥Zÿ¥Zÿ¥Zÿ¥Zÿ¥Zÿ¥Zÿ¥Zÿ¥Zÿ¥Zÿ¥Zÿ¥Zÿ¥Zÿ¥Zÿ¥Zÿ¥Zÿ¥Zÿ¥Zÿ¥Zÿ¥Zÿ¥Zÿ¥Zÿ¥Zÿ¥Zÿ¥Zÿ¥Zÿ¥Zÿ¥Zÿ¥Zÿ¥Zÿ¥Zÿ¥Zÿ¥Zÿ¥Zÿ´Zÿ´Zÿ´iÿ´iÿ´iÿ´iÿ´iÿ´iÿ´iÿ´iÿ´iÿ´iÿ´iÿ´iÿ´iÿ´iÿ´iÿ´iÿ´iÿ´iÿ´iÿ´iÿ´iÿ´iÿ´iÿ´iÿ´iÿ´iÿ´iÿ´iÿ´iÿ´iÿÃiÿÃiÿÃiÿðÒÿðÒÿðÒÿðÒÿðÒÿðÒÿðÒÿðÒÿðÒÿðÒÿðÒÿðÒÿðÒÿðÒÿðÒÿðÒÿðÒÿðÒÿðÒÿðÒÿðÒÿðÒÿðÒÿðÒÿðÒÿðÒÿðÒÿðÒÿðÒÿðÒÿðÒÿðÒÿðÒÿðÒÿðÒÿðÒÿðÒÿðÒÿÃiÿÃiÿÃiÿ´iÿ´iÿ´iÿ´iÿ´iÿ´iÿ´iÿ´iÿ´iÿ´iÿ´iÿ´iÿ´iÿ´iÿ´iÿ´iÿ´iÿ´iÿ´iÿ´iÿ´iÿ´iÿ´iÿ´iÿ´iÿ´iÿ´iÿ´iÿ´iÿ´iÿ´Zÿ´Zÿ¥Zÿ¥Zÿ¥Zÿ¥Zÿ¥Zÿ¥Zÿ¥Zÿ¥Zÿ¥Zÿ¥Zÿ¥Zÿ¥Zÿ¥Zÿ¥Zÿ¥Zÿ¥Zÿ¥Zÿ¥Zÿ¥Zÿ¥Zÿ¥Zÿ¥Zÿ¥Zÿ¥Zÿ¥Zÿ¥Zÿ¥Zÿ¥Zÿ¥Zÿ¥Zÿ¥Zÿ¥Zÿ¥Zÿ¥Zÿ¥Zÿ¥Zÿ¥Zÿ¥Zÿ¥Zÿ¥Zÿ¥Zÿ¥Zÿ¥Zÿ¥Zÿ¥Zÿ¥Zÿ¥Zÿ¥Zÿ¥Zÿ¥Zÿ¥Zÿ¥Zÿ¥Zÿ¥Zÿ¥Zÿ¥Zÿ¥Zÿ¥Z<-Z<-Z<-Z<-Z<-Z<-Z<-Z<-Z<-Z<-Z<-Z<-Z<-Z<-Z<-Z<-Z<-Z<-Z<-Z<-Z<-Z<-Z<-Z<-Z<-Z<-Z–-¥-¥-¥-´-´-Ã-Ã--Ò--Ò--Ò--Ò--Ò--Ò--ÿ¥Zÿ¥Zÿ¥Zÿ¥Zÿ¥Zÿ¥Zÿ¥Zÿ¥Zÿ¥Zÿ¥Zÿ¥Zÿ¥Zÿ¥Zÿ¥Zÿ¥Z<-Z<-Z<-Z<-Z<-Z<-Z<-Z<-Z<-Z<-Z<-Z<-Z<-Z<-Z<-Z<-Z<-Z<-Z<-Z<-Z<-Z<-Z<-Z<-Z<-Z<-Z<-Z<-Z<-Z<-Z<-Z<-Z<-Z<-Z<-Z<-Z<-Z<-Z<-Z<-Z<-Z<-Z<-Z<-Z<-Zÿ¥Zÿ¥Zÿ¥Zÿ¥Zÿ¥Zÿ¥Zÿ¥Zÿ¥Zÿ¥Zÿ¥Zÿ¥Zÿ¥Zÿ¥Zÿ¥Zÿ¥Zÿ¥Zÿ¥Zÿ¥Zÿ¥Zÿ¥Zÿ¥Zÿ¥Zÿ¥Zÿ¥Zÿ¥Zÿ¥Zÿ¥Zÿ¥Zÿ¥Zÿ¥Zÿ¥Zÿ¥Zÿ¥Zÿ¥Zÿ¥Zÿ¥Zÿ¥Zÿ¥Zÿ¥Zÿ¥Zÿ¥Zÿ¥Zÿ¥Zÿ¥Zÿ¥Zÿ¥Zÿ¥Zÿ¥Zÿ¥Zÿ´Zÿ´Zÿ´iÿ´iÿ´iÿ´iÿ´iÿ´iÿ´iÿ´iÿ´iÿ´iÿ´iÿ´iÿ´iÿ´iÿ´iÿ´iÿ´iÿ´iÿ´iÿ´iÿ´iÿ´iÿ´iÿ´iÿ´iÿ´iÿ´iÿ´iÿ´iÿ´iÿ´iÿ´iÿ´iÿÃiÿÃiÿÃiÿÃiÿÃiÿðÒÿðÒÿðÒÿðÒÿðÒÿðÒÿðÒÿðÒÿðÒÿðÒÿðÒÿðÒÿðÒÿðÒÿðÒÿðÒÿðÒÿðÒÿðÒÿðÒÿðÒÿðÒÿðÒÿðÒÿðÒÿðÒÿðÒÿðÒÿðÒÿðÒÿðÒÿðÒÿðÒÿðÒÿðÒÿðÒÿðÒÿðÒÿÃiÿÃiÿÃiÿÃiÿÃiÿ´iÿ´iÿ´iÿ´iÿ´iÿ´iÿ´iÿ´iÿ´iÿ´iÿ´iÿ´iÿ´iÿ´iÿ´iÿ´iÿ´iÿ´iÿ´iÿ´iÿ´iÿ´iÿ´iÿ´iÿ´iÿ´iÿ´iÿ´iÿ´iÿ´iÿ´iÿ´iÿ´iÿ´Zÿ´Zÿ¥Zÿ¥Zÿ¥Zÿ¥Zÿ¥Zÿ¥Zÿ¥Zÿ¥Zÿ¥Zÿ¥Zÿ¥Zÿ¥Zÿ¥Zÿ¥Zÿ¥Zÿ¥Zÿ¥Zÿ¥Zÿ¥Zÿ¥Zÿ¥Zÿ¥Zÿ¥Zÿ¥Zÿ¥Zÿ¥Zÿ¥Zÿ¥Zÿ¥Zÿ¥Zÿ¥Zÿ¥Zÿ¥Zÿ¥Zÿ¥Zÿ¥Zÿ¥Zÿ¥Zÿ¥Zÿ¥Zÿ¥Zÿ¥Zÿ¥Zÿ¥Zÿ¥Zÿ¥Zÿ¥Zÿ¥Zÿ¥Zÿ¥Zÿ¥Zÿ¥Zÿ¥Z<-Z<-Z<-Z<-Z<-Z<-Z<-Z<-Z<-Z<-Z<-Z<-Z<-Z<-Z<-Z<-Z<-Z<-Z<-Z<-Z<-Z<-Z<-Z<-Z<-Z<-Z–-¥-¥-¥-´-´-Ã-Ã--Ò--Ò--Ò--Ò--Ò--Ò--ÿ¥Zÿ¥Zÿ¥Zÿ¥Zÿ¥Zÿ¥Zÿ¥Zÿ¥Zÿ¥Zÿ¥Zÿ¥Zÿ¥Zÿ¥Z<-Z<-Z<-Z<-Z<-Z<-Z<-Z<-Z<-Z<-Z<-Z<-Z<-Z<-Z<-Z<-Z<-Z<-Z<-Z<-Z<-Z<-Z<-Z<-Z<-Z<-Z<-Z<-Z<-Z<-Z<-Z<-Z<-Z<-Z<-Z<-Z<-Z<-Z<-Z<-Z<-Z<-Z<-Z<-Z<-Z<-Z<-Z<-Z<-Z<-Z<-Z<-Zÿ¥Zÿ¥Zÿ¥Zÿ¥Zÿ¥Zÿ¥Zÿ¥Zÿ¥Zÿ¥Zÿ¥Zÿ¥Zÿ¥Zÿ¥Zÿ¥Zÿ¥Zÿ¥Zÿ¥Zÿ¥Zÿ¥Zÿ¥Zÿ¥Zÿ¥Zÿ¥Zÿ¥Zÿ¥Zÿ¥Zÿ¥Zÿ¥Zÿ¥Zÿ¥Zÿ¥Zÿ¥Zÿ¥Zÿ¥Zÿ¥Zÿ¥Zÿ´Zÿ´Zÿ´Zÿ´Zÿ´iÿ´iÿ´iÿ´iÿ´iÿ´iÿ´iÿ´iÿ´iÿ´iÿ´iÿ´iÿ´iÿ´iÿ´iÿ´iÿ´iÿ´iÿ´iÿ´iÿ´iÿ´iÿ´iÿ´iÿ´iÿ´iÿ´iÿ´iÿ´iÿ´iÿ´iÿ´iÿ´iÿ´iÿ´iÿ´iÿ´iÿ´iÿÃiÿÃiÿÃiÿÃiÿÃiÿÃiÿðÒÿðÒÿðÒÿðÒÿðÒÿðÒÿðÒÿðÒÿðÒÿðÒÿðÒÿðÒÿðÒÿðÒÿðÒÿðÒÿðÒÿðÒÿðÒÿðÒÿðÒÿðÒÿðÒÿðÒÿðÒÿðÒÿðÒÿðÒÿðÒÿðÒÿðÒÿðÒÿðÒÿðÒÿðÒÿðÒÿðÒÿðÒÿÃiÿÃiÿÃiÿÃiÿÃiÿÃiÿ´iÿ´iÿ´iÿ´iÿ´iÿ´iÿ´iÿ´iÿ´iÿ´iÿ´iÿ´iÿ´iÿ´iÿ´iÿ´iÿ´iÿ´iÿ´iÿ´iÿ´iÿ´iÿ´iÿ´iÿ´iÿ´iÿ´iÿ´iÿ´iÿ´iÿ´iÿ´iÿ´iÿ´iÿ´iÿ´iÿ´iÿ´iÿ´Zÿ´Zÿ´Zÿ´Zÿ¥Zÿ¥Zÿ¥Zÿ¥Zÿ¥Zÿ¥Zÿ¥Zÿ¥Zÿ¥Zÿ¥Zÿ¥Zÿ¥Zÿ¥Zÿ¥Zÿ¥Zÿ¥Zÿ¥Zÿ¥Zÿ¥Zÿ¥Zÿ¥Zÿ¥Zÿ¥Zÿ¥Zÿ¥Zÿ¥Zÿ¥Zÿ¥Zÿ¥Zÿ¥Zÿ¥Zÿ¥Zÿ¥Zÿ¥Zÿ¥Zÿ¥Zÿ¥Zÿ¥Zÿ¥Zÿ¥Zÿ¥Zÿ¥Zÿ¥Zÿ¥Zÿ¥Z<-Z<-Z<-Z<-Z<-Z<-Z<-Z<-Z<-Z<-Z<-Z<-Z<-Z<-Z<-Z<-Z<-Z<-Z<-Z<-Z<-Z<-Z<-Z<-Z<-Z<-Z–-¥-¥-¥-´-´-Ã-Ã--Ò--Ò--Ò--Ò--Ò--Ò--<-Z<-Zÿ¥Zÿ¥Zÿ¥Zÿ¥Zÿ¥Zÿ¥Zÿ¥Zÿ¥Zÿ¥Z<-Z<-Z<-Z<-Z<-Z<-Z<-Z<-Z<-Z<-Z<-Z<-Z<-Z<-Z<-Z<-Z<-Z<-Z<-Z<-Z<-Z<-Z<-Z<-Z<-Z<-Z<-Z<-Z<-Z<-Z<-Z<-Z<-Z<-Z<-Z<-Z<-Z<-Z<-Z<-Z<-Z<-Z<-Z<-Z<-Z<-Z<-Z<-Z<-Z<-Z<-Z<-Z<-Z<-Z<-Z<-Zÿ¥Zÿ¥Zÿ¥Zÿ¥Zÿ¥Zÿ¥Zÿ¥Zÿ¥Zÿ¥Zÿ¥Zÿ¥Zÿ¥Zÿ¥Zÿ¥Zÿ¥Zÿ¥Zÿ¥Zÿ¥Zÿ¥Zÿ¥Zÿ¥Zÿ¥Zÿ¥Zÿ´Zÿ´Zÿ´Zÿ´Zÿ´Zÿ´Zÿ´Zÿ´iÿ´iÿ´iÿ´iÿ´iÿ´iÿ´iÿ´iÿ´iÿ´iÿ´iÿ´iÿ´iÿ´iÿ´iÿ´iÿ´iÿ´iÿ´iÿ´iÿ´iÿ´iÿ´iÿ´iÿ´iÿ´iÿ´iÿ´iÿ´iÿ´iÿ´iÿ´iÿ´iÿ´iÿ´iÿ´iÿ´iÿ´iÿ´iÿ´iÿ´iÿ´iÿ´iÿ´iÿÃiÿÃiÿÃiÿÃiÿÃiÿÃiÿÃiÿÃxÿðÒÿðÒÿðÒÿðÒÿðÒÿðÒÿðÒÿðÒÿðÒÿðÒÿðÒÿðÒÿðÒÿðÒÿðÒÿðÒÿðÒÿðÒÿðÒÿðÒÿðÒÿðÒÿðÒÿðÒÿðÒÿðÒÿðÒÿðÒÿðÒÿðÒÿðÒÿðÒÿðÒÿðÒÿðÒÿðÒÿðÒÿðÒÿÃxÿÃiÿÃiÿÃiÿÃiÿÃiÿÃiÿÃiÿ´iÿ´iÿ´iÿ´iÿ´iÿ´iÿ´iÿ´iÿ´iÿ´iÿ´iÿ´iÿ´iÿ´iÿ´iÿ´iÿ´iÿ´iÿ´iÿ´iÿ´iÿ´iÿ´iÿ´iÿ´iÿ´iÿ´iÿ´iÿ´iÿ´iÿ´iÿ´iÿ´iÿ´iÿ´iÿ´iÿ´iÿ´iÿ´iÿ´iÿ´iÿ´iÿ´iÿ´iÿ´Zÿ´Zÿ´Zÿ´Zÿ´Zÿ´Zÿ´Zÿ¥Zÿ¥Zÿ¥Zÿ¥Zÿ¥Zÿ¥Zÿ¥Zÿ¥Zÿ¥Zÿ¥Zÿ¥Zÿ¥Zÿ¥Zÿ¥Zÿ¥Zÿ¥Zÿ¥Zÿ¥Zÿ¥Zÿ¥Zÿ¥Zÿ¥Zÿ¥Zÿ¥Zÿ¥Zÿ¥Zÿ¥Zÿ¥Zÿ¥Zÿ¥Zÿ¥Zÿ¥Zÿ¥Zÿ¥Z<-Z<-Z<-Z<-Z<-Z<-Z<-Z<-Z<-Z<-Z<-Z<-Z<-Z<-Z<-Z<-Z<-Z<-Z<-Z<-Z<-Z<-Z<-Z<-Z<-Z<-Z–-¥-¥-¥-´-´-Ã-Ã--Ò--Ò--Ò--Ò--Ò--Ò--<-Z<-Z<-Z<-Z<-Z<-Z<-Z<-Z<-Z<-Z<-Z<-Z<-Z<-Z<-Z<-Z<-Z<-Z<-Z<-Z<-Z<-Z<-Z<-Z<-Z<-Z<-Z<-Z<-Z<-Z<-Z<-Z<-Z<-Z<-Z<-Z<-Z<-Z<-Z<-Z<-Z<-Z<-Z<-Z<-Z<-Z<-Z<-Z<-Z<-Z<-Z<-Z<-Z<-Z<-Z<-Z<-Z<-Z<-Z<-Z<-Z<-Z<-Z<-Z<-Z<-Z<-Z<-Zÿ¥Zÿ¥Zÿ¥Zÿ´Zÿ´Zÿ´Zÿ´Zÿ´Zÿ´Zÿ´Zÿ´Zÿ´Zÿ´Zÿ´Zÿ´Zÿ´Zÿ´Zÿ´iÿ´iÿ´iÿ´iÿ´iÿ´iÿ´iÿ´iÿ´iÿ´iÿ´iÿ´iÿ´iÿ´iÿ´iÿ´iÿ´iÿ´iÿ´iÿ´iÿ´iÿ´iÿ´iÿ´iÿ´iÿ´iÿ´iÿ´iÿ´iÿ´iÿ´iÿ´iÿ´iÿ´iÿ´iÿ´iÿ´iÿ´iÿ´iÿ´iÿ´iÿ´iÿ´iÿ´iÿ´iÿ´iÿ´iÿ´iÿ´iÿ´iÿ´iÿ´iÿ´iÿ´iÿÃiÿÃiÿÃiÿÃiÿÃiÿÃiÿÃiÿÃiÿÃxÿÃxÿÃxÿðÒÿðÒÿðÒÿðÒÿðÒÿðÒÿðÒÿðÒÿðÒÿðÒÿðÒÿðÒÿðÒÿðÒÿðÒÿðÒÿðÒÿðÒÿðÒÿðÒÿðÒÿðÒÿðÒÿðÒÿðÒÿðÒÿðÒÿðÒÿðÒÿðÒÿðÒÿðÒÿðÒÿðÒÿðÒÿðÒÿÃxÿÃxÿÃxÿÃiÿÃiÿÃiÿÃiÿÃiÿÃiÿÃiÿÃiÿ´iÿ´iÿ´iÿ´iÿ´iÿ´iÿ´iÿ´iÿ´iÿ´iÿ´iÿ´iÿ´iÿ´iÿ´iÿ´iÿ´iÿ´iÿ´iÿ´iÿ´iÿ´iÿ´iÿ´iÿ´iÿ´iÿ´iÿ´iÿ´iÿ´iÿ´iÿ´iÿ´iÿ´iÿ´iÿ´iÿ´iÿ´iÿ´iÿ´iÿ´iÿ´iÿ´iÿ´iÿ´iÿ´iÿ´iÿ´iÿ´iÿ´iÿ´iÿ´iÿ´iÿ´iÿ´Zÿ´Zÿ´Zÿ´Zÿ´Zÿ´Zÿ´Zÿ´Zÿ´Zÿ´Zÿ´Zÿ´Zÿ´Zÿ´Zÿ¥Zÿ¥Zÿ¥Zÿ¥Zÿ¥Zÿ¥Zÿ¥Zÿ¥Zÿ¥Zÿ¥Zÿ¥Zÿ¥Zÿ¥Zÿ¥Zÿ¥Z<-Z<-Z<-Z<-Z<-Z<-Z<-Z<-Z<-Z<-Z<-Z<-Z<-Z<-Z<-Z<-Z<-Z<-Z<-Z<-Z<-Z<-Z<-Z<-Z<-Z<-Z–-¥-¥-¥-´-´-Ã-Ã--Ò--Ò--Ò--Ò--Ò--Ò--<-Z<-Z<-Z<-Z<-Z<-Z<-Z<-Z<-Z<-Z<-Z<-Z<-Z<-Z<-Z<-Z<-Z<-Z<-Z<-Z<-Z<-Z<-Z<-Z<-Z<-Z<-Z<-Z<-Z<-Z<-Z<-Z<-Z<-Z<-Z<-Z<-Z<-Z<-Z<-Z<-Z<-Z<-Z<-Z<-Z<-Z<-Z<-Z<-Z<-Z<-Z<-Z<-Z<-Z<-Z<-Z<-Z<-Z<-Z<-Z<-Z<-Z<-Z<-Z<-Z<-Z<-Z<-Z<-Zÿ´iÿ´iÿ´iÿ´iÿ´iÿ´iÿ´iÿ´iÿ´iÿ´iÿ´iÿ´iÿ´iÿ´iÿ´iÿ´iÿ´iÿ´iÿ´iÿ´iÿ´iÿ´iÿ´iÿ´iÿ´iÿ´iÿ´iÿ´iÿ´iÿ´iÿ´iÿ´iÿ´iÿ´iÿ´iÿ´iÿ´iÿ´iÿ´iÿ´iÿ´iÿ´iÿ´iÿ´iÿ´iÿ´iÿ´iÿ´iÿ´iÿ´iÿ´iÿ´iÿ´iÿ´iÿ´iÿ´iÿ´iÿ´iÿ´iÿ´iÿ´iÿ´iÿ´iÿ´iÿ´iÿ´iÿ´iÿ´iÿÃiÿÃiÿÃiÿÃiÿÃiÿÃiÿÃiÿÃiÿÃiÿÃxÿÃxÿÃxÿÃxÿðÒÿðÒÿðÒÿðÒÿðÒÿðÒÿðÒÿðÒÿðÒÿðÒÿðÒÿðÒÿðÒÿðÒÿðÒÿðÒÿðÒÿðÒÿðÒÿðÒÿðÒÿðÒÿðÒÿðÒÿðÒÿðÒÿðÒÿðÒÿðÒÿðÒÿðÒÿðÒÿðÒÿðÒÿðÒÿðÒÿÃxÿÃxÿÃxÿÃxÿÃiÿÃiÿÃiÿÃiÿÃiÿÃiÿÃiÿÃiÿÃiÿ´iÿ´iÿ´iÿ´iÿ´iÿ´iÿ´iÿ´iÿ´iÿ´iÿ´iÿ´iÿ´iÿ´iÿ´iÿ´iÿ´iÿ´iÿ´iÿ´iÿ´iÿ´iÿ´iÿ´iÿ´iÿ´iÿ´iÿ´iÿ´iÿ´iÿ´iÿ´iÿ´iÿ´iÿ´iÿ´iÿ´iÿ´iÿ´iÿ´iÿ´iÿ´iÿ´iÿ´iÿ´iÿ´iÿ´iÿ´iÿ´iÿ´iÿ´iÿ´iÿ´iÿ´iÿ´iÿ´iÿ´iÿ´iÿ´iÿ´iÿ´iÿ´iÿ´iÿ´iÿ´iÿ´iÿ´iÿ´iÿ´iÿ´iÿ´iÿ´iÿ´Zÿ´Zÿ´Zÿ´Zÿ´Zÿ´Zÿ´Zÿ´Zÿ´Z<-Z<-Z<-Z<-Z<-Z<-Z<-Z<-Z<-Z<-Z<-Z<-Z<-Z<-Z<-Z<-Z<-Z<-Z<-Z<-Z<-Z<-Z<-Z<-Z<-Z<-Z–-¥-¥-¥-´-´-Ã-Ã--Ò--Ò--Ò--Ò--Ò--Ò--<-Z<-Z<-Z<-Z<-Z<-Z<-Z<-Z<-Z<-Z<-Z<-Z<-Z<-Z<-Z<-Z<-Z<-Z<-Z<-Z<-Z<-Z<-Z<-Z<-Z<-Z<-Z<-Z<-Z<-Z<-Z<-Z<-Z<-Z<-Z<-Z<-Z<-Z<-Z<-Z<-Z<-Z<-Z<-Z<-Z<-Z<-Z<-Z<-Z<-Z<-Z<-Z<-Z<-Z<-Z<-Z<-Z<-Z<-Z<-Z<-Z<-Z<-Z<-Z<-Z<-Z<-Z<-Z<-Z<-Z<-Zÿ´iÿ´iÿ´iÿ´iÿ´iÿ´iÿ´iÿ´iÿ´iÿ´iÿ´iÿ´iÿ´iÿ´iÿ´iÿ´iÿ´iÿ´iÿ´iÿ´iÿ´iÿ´iÿ´iÿ´iÿ´iÿ´iÿ´iÿ´iÿ´iÿ´iÿ´iÿ´iÿ´iÿ´iÿ´iÿ´iÿ´iÿ´iÿ´iÿ´iÿ´iÿ´iÿ´iÿ´iÿ´iÿ´iÿ´iÿ´iÿ´iÿ´iÿ´iÿ´iÿ´iÿ´iÿ´iÿ´iÿ´iÿ´iÿ´iÿ´iÿ´iÿ´iÿ´iÿÃiÿÃiÿÃiÿÃiÿÃiÿÃiÿÃiÿÃiÿÃiÿÃiÿÃxÿÃxÿÃxÿÃxÿÃxÿÃxÿÃxÿðÒÿðÒÿðÒÿðÒÿðÒÿðÒÿðÒÿðÒÿðÒÿðÒÿðÒÿðÒÿðÒÿðÒÿðÒÿðÒÿðÒÿðÒÿðÒÿðÒÿðÒÿðÒÿðÒÿðÒÿðÒÿðÒÿðÒÿðÒÿðÒÿðÒÿðÒÿðÒÿðÒÿðÒÿÃxÿÃxÿÃxÿÃxÿÃxÿÃxÿÃxÿÃiÿÃiÿÃiÿÃiÿÃiÿÃiÿÃiÿÃiÿÃiÿÃiÿ´iÿ´iÿ´iÿ´iÿ´iÿ´iÿ´iÿ´iÿ´iÿ´iÿ´iÿ´iÿ´iÿ´iÿ´iÿ´iÿ´iÿ´iÿ´iÿ´iÿ´iÿ´iÿ´iÿ´iÿ´iÿ´iÿ´iÿ´iÿ´iÿ´iÿ´iÿ´iÿ´iÿ´iÿ´iÿ´iÿ´iÿ´iÿ´iÿ´iÿ´iÿ´iÿ´iÿ´iÿ´iÿ´iÿ´iÿ´iÿ´iÿ´iÿ´iÿ´iÿ´iÿ´iÿ´iÿ´iÿ´iÿ´iÿ´iÿ´iÿ´iÿ´iÿ´iÿ´iÿ´iÿ´iÿ´iÿ´iÿ´iÿ´iÿ´iÿ´iÿ´iÿ´iÿ´iÿ´iÿ´iÿ´i<-Z<-Z<-Z<-Z<-Z<-Z<-Z<-Z<-Z<-Z<-Z<-Z<-Z<-Z<-Z<-Z<-Z<-Z<-Z<-Z<-Z<-Z<-Z<-Z<-Z<-Z–-¥-¥-¥-´-´-Ã-Ã--Ò--Ò--Ò--Ò--Ò--Ò--<-Z<-Z<-Z<-Z<-Z<-Z<-Z<-Z<-Z<-Z<-Z<-Z<-Z<-Z<-Z<-Z<-Z<-Z<-Z<-Z<-Z<-Z<-Z<-Z<-Z<-Z<-Z<-Z<-Z<-Z<-Z<-Z<-Z<-Z<-Z<-Z<-Z<-Z<-Z<-Z<-Z<-Z<-Z<-Z<-Z<-Z<-Z<-Z<-Z<-Z<-Z<-Z<-Z<-Z<-Z<-Z<-Z<-Z<-Z<-Z<-Z<-Z<-Z<-Z<-Z<-Z<-Z<-Z<-Z<-Z<-Z<-Zÿ´iÿ´iÿ´iÿ´iÿ´iÿ´iÿ´iÿ´iÿ´iÿ´iÿ´iÿ´iÿ´iÿ´iÿ´iÿ´iÿ´iÿ´iÿ´iÿ´iÿ´iÿ´iÿ´iÿ´iÿ´iÿ´iÿ´iÿ´iÿ´iÿ´iÿ´iÿ´iÿ´iÿ´iÿ´iÿ´iÿ´iÿ´iÿ´iÿ´iÿ´iÿ´iÿ´iÿ´iÿ´iÿ´iÿ´iÿ´iÿ´iÿ´iÿ´iÿ´iÿ´iÿ´iÿ´iÿ´iÿ´iÿ´iÿ´iÿÃiÿÃiÿÃiÿÃiÿÃiÿÃiÿÃiÿÃiÿÃiÿÃiÿÃiÿÃiÿÃxÿÃxÿÃxÿÃxÿÃxÿÃxÿÃxÿÃxÿÃxÿðÒÿðÒÿðÒÿðÒÿðÒÿðÒÿðÒÿðÒÿðÒÿðÒÿðÒÿðÒÿðÒÿðÒÿðÒÿðÒÿðÒÿðÒÿðÒÿðÒÿðÒÿðÒÿðÒÿðÒÿðÒÿðÒÿðÒÿðÒÿðÒÿðÒÿðÒÿðÒÿÃxÿÃxÿÃxÿÃxÿÃxÿÃxÿÃxÿÃxÿÃxÿÃiÿÃiÿÃiÿÃiÿÃiÿÃiÿÃiÿÃiÿÃiÿÃiÿÃiÿÃiÿ´iÿ´iÿ´iÿ´iÿ´iÿ´iÿ´iÿ´iÿ´iÿ´iÿ´iÿ´iÿ´iÿ´iÿ´iÿ´iÿ´iÿ´iÿ´iÿ´iÿ´iÿ´iÿ´iÿ´iÿ´iÿ´iÿ´iÿ´iÿ´iÿ´iÿ´iÿ´iÿ´iÿ´iÿ´iÿ´iÿ´iÿ´iÿ´iÿ´iÿ´iÿ´iÿ´iÿ´iÿ´iÿ´iÿ´iÿ´iÿ´iÿ´iÿ´iÿ´iÿ´iÿ´iÿ´iÿ´iÿ´iÿ´iÿ´iÿ´iÿ´iÿ´iÿ´iÿ´iÿ´iÿ´iÿ´iÿ´iÿ´iÿ´iÿ´iÿ´iÿ´iÿ´iÿ´i<-Z<-Z<-Z<-Z<-Z<-Z<-Z<-Z<-Z<-Z<-Z<-Z<-Z<-Z<-Z<-Z<-Z<-Z<-Z<-Z<-Z<-Z<-Z<-Z<-Z<-Z–-¥-¥-¥-´-´-Ã-Ã--Ò--Ò--Ò--Ò--Ò--Ò--<-Z<-Z<-Z<-Z<-Z<-Z<-Z<-Z<-Z<-Z<-Z<-Z<-Z<-Z<-Z<-Z<-Z<-Z<-Z<-Z<-Z<-Z<-Z<-Z<-Z<-Z<-Z<-Z<-Z<-Z<-Z<-Z<-Z<-Z<-Z<-Z<-Z<-Z<-Z<-Z<-Z<-Z<-Z<-Z<-Z<-Z<-Z<-Z<-Z<-Z<-Z<-Z<-Z<-Z<-Z<-Z<-Z<-Z<-Z<-Z<-Z<-Z<-Z<-Z<-Z<-Z<-Z<-Z<-Z<-Z<-Z<-Z<-Zÿ´iÿ´iÿ´iÿ´iÿ´iÿ´iÿ´iÿ´iÿ´iÿ´iÿ´iÿ´iÿ´iÿ´iÿ´iÿ´iÿ´iÿ´iÿ´iÿ´iÿ´iÿ´iÿ´iÿ´iÿ´iÿ´iÿ´iÿ´iÿ´iÿ´iÿ´iÿ´iÿ´iÿ´iÿ´iÿ´iÿ´iÿ´iÿ´iÿ´iÿ´iÿ´iÿ´iÿ´iÿ´iÿ´iÿ´iÿ´iÿ´iÿ´iÿ´iÿ´iÿ´iÿ´iÿÃiÿÃiÿÃiÿÃiÿÃiÿÃiÿÃiÿÃiÿÃiÿÃiÿÃiÿÃiÿÃiÿÃiÿÃxÿÃxÿÃxÿÃxÿÃxÿÃxÿÃxÿÃxÿÃxÿÃxÿÃxÿðÒÿðÒÿðÒÿðÒÿðÒÿðÒÿðÒÿðÒÿðÒÿðÒÿðÒÿðÒÿðÒÿðÒÿðÒÿðÒÿðÒÿðÒÿðÒÿðÒÿðÒÿðÒÿðÒÿðÒÿðÒÿðÒÿðÒÿðÒÿðÒÿðÒÿðÒÿðÒÿÃxÿÃxÿÃxÿÃxÿÃxÿÃxÿÃxÿÃxÿÃxÿÃxÿÃxÿÃiÿÃiÿÃiÿÃiÿÃiÿÃiÿÃiÿÃiÿÃiÿÃiÿÃiÿÃiÿÃiÿÃiÿ´iÿ´iÿ´iÿ´iÿ´iÿ´iÿ´iÿ´iÿ´iÿ´iÿ´iÿ´iÿ´iÿ´iÿ´iÿ´iÿ´iÿ´iÿ´iÿ´iÿ´iÿ´iÿ´iÿ´iÿ´iÿ´iÿ´iÿ´iÿ´iÿ´iÿ´iÿ´iÿ´iÿ´iÿ´iÿ´iÿ´iÿ´iÿ´iÿ´iÿ´iÿ´iÿ´iÿ´iÿ´iÿ´iÿ´iÿ´iÿ´iÿ´iÿ´iÿ´iÿ´iÿ´iÿ´iÿ´iÿ´iÿ´iÿ´iÿ´iÿ´iÿ´iÿ´iÿ´iÿ´iÿ´iÿ´iÿ´iÿ´iÿ´iÿ´i<-Z<-Z<-Z<-Z<-Z<-Z<-Z<-Z<-Z<-Z<-Z<-Z<-Z<-Z<-Z<-Z<-Z<-Z<-Z<-Z<-Z<-Z<-Z<-Z<-Z<-Z–-¥-¥-¥-´-´-Ã-Ã--Ò--Ò--Ò--Ò--Ò--Ò--<-Z<-Z<-Z<-Z<-Z<-Z<-Z<-Z<-Z<-Z<-Z<-Z<-Z<-Z<-Z<-Z<-Z<-Z<-Z<-Z<-Z<-Z<-Z<-Z<-Z<-Z<-Z<-Z<-Z<-Z<-Z<-Z<-Z<-Z<-Z<-Z<-Z<-Z<-Z<-Z<-Z<-Z<-Z<-Z<-Z<-Z<-Z<-Z<-Z<-Z<-Z<-Z<-Z<-Z<-Z<-Z<-Z<-Z<-Z<-Z<-Z<-Z<-Z<-Z<-Z<-Z<-Z<-Z<-Z<-Z<-Z<-Z<-Z<-Zÿ´iÿ´iÿ´iÿ´iÿ´iÿ´iÿ´iÿ´iÿ´iÿ´iÿ´iÿ´iÿ´iÿ´iÿ´iÿ´iÿ´iÿ´iÿ´iÿ´iÿ´iÿ´iÿ´iÿ´iÿ´iÿ´iÿ´iÿ´iÿ´iÿ´iÿ´iÿ´iÿ´iÿ´iÿ´iÿ´iÿ´iÿ´iÿ´iÿ´iÿ´iÿ´iÿ´iÿ´iÿ´iÿ´iÿ´iÿ´iÿÃiÿÃiÿÃiÿÃiÿÃiÿÃiÿÃiÿÃiÿÃiÿÃiÿÃiÿÃiÿÃiÿÃiÿÃiÿÃiÿÃxÿÃxÿÃxÿÃxÿÃxÿÃxÿÃxÿÃxÿÃxÿÃxÿÃxÿÃxÿÃxÿÃxÿÃxÿðÒÿðÒÿðÒÿðÒÿðÒÿðÒÿðÒÿðÒÿðÒÿðÒÿðÒÿðÒÿðÒÿðÒÿðÒÿðÒÿðÒÿðÒÿðÒÿðÒÿðÒÿðÒÿðÒÿðÒÿðÒÿðÒÿðÒÿðÒÿðÒÿðÒÿÃxÿÃxÿÃxÿÃxÿÃxÿÃxÿÃxÿÃxÿÃxÿÃxÿÃxÿÃxÿÃxÿÃxÿÃxÿÃiÿÃiÿÃiÿÃiÿÃiÿÃiÿÃiÿÃiÿÃiÿÃiÿÃiÿÃiÿÃiÿÃiÿÃiÿÃiÿ´iÿ´iÿ´iÿ´iÿ´iÿ´iÿ´iÿ´iÿ´iÿ´iÿ´iÿ´iÿ´iÿ´iÿ´iÿ´iÿ´iÿ´iÿ´iÿ´iÿ´iÿ´iÿ´iÿ´iÿ´iÿ´iÿ´iÿ´iÿ´iÿ´iÿ´iÿ´iÿ´iÿ´iÿ´iÿ´iÿ´iÿ´iÿ´iÿ´iÿ´iÿ´iÿ´iÿ´iÿ´iÿ´iÿ´iÿ´iÿ´iÿ´iÿ´iÿ´iÿ´iÿ´iÿ´iÿ´iÿ´iÿ´iÿ´iÿ´iÿ´iÿ´iÿ´iÿ´iÿ´iÿ´i<-Z<-Z<-Z<-Z<-Z<-Z<-Z<-Z<-Z<-Z<-Z<-Z<-Z<-Z<-Z<-Z<-Z<-Z<-Z<-Z<-Z<-Z<-Z<-Z<-Z<-Z¥¥¥´¥¥´´´Ã´´ÃÃÃÒÃÃÒÒÒáÒÒááÒðááððáððáððáððá<-Z<-Z<-Z<-Z<-Z<-Z<-Z<-Z<-Z<-Z<-Z<-Z<-Z<-Z<-Z<-Z<-Z<-Z<-Z<-Z<-Z<-Z<-Z<-Z<-Z<-Z<-Z<-Z<-Z<-Z<-Z<-Z<-Z<-Z<-Z<-Z<-Z<-Z<-Z<-Z<-Z<-Z<-Z<-Z<-Z<-Z<-Z<-Z<-Z<-Z<-Z<-Z<-Z<-Z<-Z<-Z<-Z<-Z<-Z<-Z<-Z<-Z<-Z<-Z<-Z<-Z<-Z<-Z<-Z<-Z<-Z<-Z<-Z<-Z<-Zÿ´iÿ´iÿ´iÿ´iÿ´iÿ´iÿ´iÿ´iÿ´iÿ´iÿ´iÿ´iÿ´iÿ´iÿ´iÿ´iÿ´iÿ´iÿ´iÿ´iÿ´iÿ´iÿ´iÿ´iÿ´iÿ´iÿ´iÿ´iÿ´iÿ´iÿ´iÿ´iÿ´iÿ´iÿ´iÿ´iÿ´iÿ´iÿ´iÿ´iÿ´iÿÃiÿÃiÿÃiÿÃiÿÃiÿÃiÿÃiÿÃiÿÃiÿÃiÿÃiÿÃiÿÃiÿÃiÿÃiÿÃiÿÃiÿÃiÿÃiÿÃiÿÃxÿÃxÿÃxÿÃxÿÃxÿÃxÿÃxÿÃxÿÃxÿÃxÿÃxÿÃxÿÃxÿÃxÿÃxÿÃxÿÃxÿÃxÿðÒÿðÒÿðÒÿðÒÿðÒÿðÒÿðÒÿðÒÿðÒÿðÒÿðÒÿðÒÿðÒÿðÒÿðÒÿðÒÿðÒÿðÒÿðÒÿðÒÿðÒÿðÒÿðÒÿðÒÿðÒÿðÒÿðÒÿðÒÿÃxÿÃxÿÃxÿÃxÿÃxÿÃxÿÃxÿÃxÿÃxÿÃxÿÃxÿÃxÿÃxÿÃxÿÃxÿÃxÿÃxÿÃxÿÃiÿÃiÿÃiÿÃiÿÃiÿÃiÿÃiÿÃiÿÃiÿÃiÿÃiÿÃiÿÃiÿÃiÿÃiÿÃiÿÃiÿÃiÿÃiÿÃiÿ´iÿ´iÿ´iÿ´iÿ´iÿ´iÿ´iÿ´iÿ´iÿ´iÿ´iÿ´iÿ´iÿ´iÿ´iÿ´iÿ´iÿ´iÿ´iÿ´iÿ´iÿ´iÿ´iÿ´iÿ´iÿ´iÿ´iÿ´iÿ´iÿ´iÿ´iÿ´iÿ´iÿ´iÿ´iÿ´iÿ´iÿ´iÿ´iÿ´iÿ´iÿ´iÿ´iÿ´iÿ´iÿ´iÿ´iÿ´iÿ´iÿ´iÿ´iÿ´iÿ´iÿ´iÿ´iÿ´iÿ´iÿ´iÿ´iÿ´i<-Z<-Z<-Z<-Z<-Z<-Z<-Z<-Z<-Z<-Z<-Z<-Z<-Z<-Z<-Z<-Z<-Z<-Z<-Z<-Z<-Z<-Z<-Z<-Z<-Z<-Z¥¥¥´¥¥´´´Ã´´ÃÃÃÒÃÃÒÒÒáÒÒááÒðááððáððáððáððá<-Z<-Z<-Z<-Z<-Z<-Z<-Z<-Z<-Z<-Z<-Z<-Z<-Z<-Z<-Z<-Z<-Z<-Z<-Z<-Z<-Z<-Z<-Z<-Z<-Z<-Z<-Z<-Z<-Z<-Z<-Z<-Z<-Z<-Z<-Z<-Z<-Z<-Z<-Z<-Z<-Z<-Z<-Z<-Z<-Z<-Z<-Z<-Z<-Z<-Z<-Z<-Z<-Z<-Z<-Z<-Z<-Z<-Z<-Z<-Z<-Z<-Z<-Z<-Z<-Z<-Z<-Z<-Z<-Z<-Z<-Z<-Z<-Z<-Z<-Zÿ´iÿ´iÿ´iÿ´iÿ´iÿ´iÿ´iÿ´iÿ´iÿ´iÿ´iÿ´iÿ´iÿ´iÿ´iÿ´iÿ´iÿ´iÿ´iÿ´iÿ´iÿ´iÿ´iÿ´iÿ´iÿ´iððáÿ´iÿ´iÿ´iÿ´iÿ´iÿÃiÿÃiÿÃiÿÃiÿÃiÿÃiÿÃiÿÃiÿÃiÿÃiÿÃiÿÃiÿÃiÿÃiÿÃiÿÃiÿÃiÿÃiÿÃiÿÃiÿÃiÿÃiÿÃiÿÃiÿÃiÿÃiÿÃxÿÃxÿÃxÿÃxÿÃxÿÃxÿÃxÿÃxÿÃxÿÃxÿÃxÿÃxÿÃxÿÃxÿÃxÿÃxÿÃxÿÃxÿÃxÿÃxÿÃxÿÃxÿðÒÿðÒÿðÒÿðÒÿðÒÿðÒÿðÒÿðÒÿðÒÿðÒÿðÒÿðÒÿðÒÿðÒÿðÒÿðÒÿðÒÿðÒÿðÒÿðÒÿðÒÿðÒÿðÒÿðÒÿðÒÿðÒÿÃxÿÃxÿÃxÿÃxÿÃxÿÃxÿÃxÿÃxÿÃxÿÃxÿÃxÿÃxÿÃxÿÃxÿÃxÿÃxÿÃxÿÃxÿÃxÿÃxÿÃxÿÃxÿÃiÿÃiÿÃiÿÃiÿÃiÿÃiÿÃiÿÃiÿÃiÿÃiÿÃiÿÃiÿÃiÿÃiÿÃiÿÃiÿÃiÿÃiÿÃiÿÃiÿÃiÿÃiÿÃiÿÃiÿÃiÿÃiÿ´iÿ´iÿ´iÿ´iÿ´iÿ´iÿ´iÿ´iÿ´iÿ´iÿ´iÿ´iÿ´iÿ´iÿ´iÿ´iÿ´iÿ´iÿ´iÿ´iÿ´iÿ´iÿ´iÿ´iÿ´iÿ´iÿ´iÿ´iÿ´iÿ´iÿ´iÿ´iÿ´iÿ´iÿ´iÿ´iÿ´iÿ´iÿ´iÿ´iÿ´iÿ´iÿ´iÿ´iÿ´iÿ´iÿ´iÿ´iÿ´iÿ´iÿ´i<-Z<-Z<-Z<-Z<-Z<-Z<-Z<-Z<-Z<-Z<-Z<-Z<-Z<-Z<-Z<-Z<-Z<-Z<-Z<-Z<-Z<-Z<-Z<-Z<-Z<-Z¥¥¥´¥¥´´´Ã´´ÃÃÃÒÃÃÒÒÒáÒÒááÒðááððáððáððáððá<-Z<-Z<-Z<-Z<-Z<-Z<-Z<-Z<-Z<-Z<-Z<-Z<-Z<-Z<-Z<-Z<-Z<-Z<-Z<-Z<-Z<-Z<-Z<-Z<-Z<-Z<-Z<-Z<-Z<-Z<-Z<-Z<-Z<-Z<-Z<-Z<-Z<-Z<-Z<-Z<-Z<-Z<-Z<-Z<-Z<-Z<-Z<-Z<-Z<-Z<-Z<-Z<-Z<-Z<-Z<-Z<-Z<-Z<-Z<-Z<-Z<-Z<-Z<-Z<-Z<-Z<-Z<-Z<-Z<-Z<-Z<-Z<-Z<-Z<-Z<-Zÿ´iÿ´iÿ´iÿ´iÿ´iÿ´iÿ´iÿ´iÿ´iÿ´iÿ´iÿ´iÿ´iÿ´iÿ´iÿ´iÿ´iÿÃiÿÃiÿÃiÿÃiÿÃiÿÃiÿÃiÿÃiððáÿÃiÿÃiÿÃiÿÃiÿÃiÿÃiÿÃiÿÃiÿÃiÿÃiÿÃiÿÃiÿÃiÿÃiÿÃiÿÃiÿÃiÿÃiÿÃiÿÃiÿÃiÿÃiÿÃiÿÃiÿÃiÿÃiÿÃiÿÃxÿÃxÿÃxÿÃxÿÃxÿÃxÿÃxÿÃxÿÃxÿÃxÿÃxÿÃxÿÃxÿÃxÿÃxÿÃxÿÃxÿÃxÿÃxÿÃxÿÃxÿÃxÿÃxÿÃxÿÃxÿÃxÿÃxÿÃxÿðÒÿðÒÿðÒÿðÒÿðÒÿðÒÿðÒÿðÒÿðÒÿðÒÿðÒÿðÒÿðÒÿðÒÿðÒÿðÒÿðÒÿðÒÿðÒÿðÒÿðÒÿðÒÿÃxÿÃxÿÃxÿÃxÿÃxÿÃxÿÃxÿÃxÿÃxÿÃxÿÃxÿÃxÿÃxÿÃxÿÃxÿÃxÿÃxÿÃxÿÃxÿÃxÿÃxÿÃxÿÃxÿÃxÿÃxÿÃxÿÃxÿÃxÿÃiÿÃiÿÃiÿÃiÿÃiÿÃiÿÃiÿÃiÿÃiÿÃiÿÃiÿÃiÿÃiÿÃiÿÃiÿÃiÿÃiÿÃiÿÃiÿÃiÿÃiÿÃiÿÃiÿÃiÿÃiÿÃiÿÃiÿÃiÿÃiÿÃiÿÃiÿÃiÿÃiÿÃiÿÃiÿÃiÿ´iÿ´iÿ´iÿ´iÿ´iÿ´iÿ´iÿ´iÿ´iÿ´iÿ´iÿ´iÿ´iÿ´iÿ´iÿ´iÿ´iÿ´iÿ´iÿ´iÿ´iÿ´iÿ´iÿ´iÿ´iÿ´iÿ´iÿ´iÿ´iÿ´iÿ´iÿ´iÿ´iÿ´iÿ´iÿ´iÿ´i<-Z<-Z<-Z<-Z<-Z<-Z<-Z<-Z<-Z<-Z<-Z<-Z<-Z<-Z<-Z<-Z<-Z<-Z<-Z<-Z<-Z<-Z<-Z<-Z<-Z<-Z¥¥¥´¥¥´´´Ã´´ÃÃÃÒÃÃÒÒÒáÒÒááÒðááððáððáððáððá<-Z<-Z<-Z<-Z<-Z<-Z<-Z<-Z<-Z<-Z<-Z<-Z<-Z<-Z<-Z<-Z<-Z<-Z<-Z<-Z<-Z<-Z<-Z<-Z<-Z<-Z<-Z<-Z<-Z<-Z<-Z<-Z<-Z<-Z<-Z<-Z<-Z<-Z<-Z<-Z<-Z<-Z<-Z<-Z<-Z<-Z<-Z<-Z<-Z<-Z<-Z<-Z<-Z<-Z<-Z<-Z<-Z<-Z<-Z<-Z<-Z<-Z<-Z<-Z<-Z<-Z<-Z<-Z<-Z<-Z<-Z<-Z<-Z<-Z<-Z<-Z<-ZÿÃiÿÃiÿÃiÿÃiÿÃiÿÃiÿÃiÿÃiÿÃiÿÃiÿÃiÿÃiÿÃiÿÃiÿÃiÿÃiÿÃiÿÃiÿÃiÿÃiÿÃiÿÃiÿÃiÿÃiððáððáÿÃiÿÃiÿÃiÿÃiÿÃiÿÃiÿÃiÿÃiÿÃiÿÃiÿÃiÿÃiÿÃiÿÃiÿÃiÿÃiÿÃiÿÃiÿÃiÿÃiÿÃiÿÃxÿÃxÿÃxÿÃxÿÃxÿÃxÿÃxÿÃxÿÃxÿÃxÿÃxÿÃxÿÃxÿÃxÿÃxÿÃxÿÃxÿÃxÿÃxÿÃxÿÃxÿÃxÿÃxÿÃxÿÃxÿÃxÿÃxÿÃxÿÃxÿÃxÿÃxÿÃxÿÃxÿÒxÿðÒÿðÒÿðÒÿðÒÿðÒÿðÒÿðÒÿðÒÿðÒÿðÒÿðÒÿðÒÿðÒÿðÒÿðÒÿðÒÿðÒÿðÒÿðÒÿðÒÿÒxÿÃxÿÃxÿÃxÿÃxÿÃxÿÃxÿÃxÿÃxÿÃxÿÃxÿÃxÿÃxÿÃxÿÃxÿÃxÿÃxÿÃxÿÃxÿÃxÿÃxÿÃxÿÃxÿÃxÿÃxÿÃxÿÃxÿÃxÿÃxÿÃxÿÃxÿÃxÿÃxÿÃxÿÃiÿÃiÿÃiÿÃiÿÃiÿÃiÿÃiÿÃiÿÃiÿÃiÿÃiÿÃiÿÃiÿÃiÿÃiÿÃiÿÃiÿÃiÿÃiÿÃiÿÃiÿÃiÿÃiÿÃiÿÃiÿÃiÿÃiÿÃiÿÃiÿÃiÿÃiÿÃiÿÃiÿÃiÿÃiÿÃiÿÃiÿÃiÿÃiÿÃiÿÃiÿÃiÿÃiÿÃiÿÃiÿÃiÿÃiÿÃiÿÃiÿÃiÿÃiÿÃiÿÃiÿÃiÿÃiÿÃiÿÃiÿÃiÿÃiÿÃiÿ´iÿ´iÿ´iÿ´iÿ´iÿ´iÿ´iÿ´i<-Z<-Z<-Z<-Z<-Z<-Z<-Z<-Z<-Z<-Z<-Z<-Z<-Z<-Z<-Z<-Z<-Z<-Z<-Z<-Z<-Z<-Z<-Z<-Z<-Z<-Z¥¥¥´¥¥´´´Ã´´ÃÃÃÒÃÃÒÒÒáÒÒááÒðááððáððáððáððá<-Z<-Z<-Z<-Z<-Z<-Z<-Z<-Z<-Z<-Z<-Z<-Z<-Z<-Z<-Z<-Z<-Z<-Z<-Z<-Z<-Z<-Z<-Z<-Z<-Z<-Z<-Z<-Z<-Z<-Z<-Z<-Z<-Z<-Z<-Z<-Z<-Z<-Z<-Z<-Z<-Z<-Z<-Z<-Z<-Z<-Z<-Z<-Z<-Z<-Z<-Z<-Z<-Z<-Z<-Z<-Z<-Z<-Z<-Z<-Z<-Z<-Z<-Z<-Z<-Z<-Z<-Z<-Z<-Z<-Z<-Z<-Z<-Z<-Z<-Z<-Z<-Z<-ZÿÃiÿÃiÿÃiÿÃiÿÃiÿÃiÿÃiÿÃiÿÃiÿÃiÿÃiÿÃiÿÃiÿÃiÿÃiÿÃiÿÃiÿÃiÿÃiÿÃiÿÃiÿÃiÿÃiððáððáÿÃiÿÃiÿÃiÿÃiÿÃiÿÃiÿÃiÿÃiÿÃiÿÃiÿÃiÿÃiÿÃiÿÃiÿÃxÿÃxÿÃxÿÃxÿÃxÿÃxÿÃxÿÃxÿÃxÿÃxÿÃxÿÃxÿÃxÿÃxÿÃxÿÃxÿÃxÿÃxÿÃxÿÃxÿÃxÿÃxÿÃxÿÃxÿÃxÿÃxÿÃxÿÃxÿÃxÿÃxÿÃxÿÃxÿÃxÿÃxÿÃxÿÃxÿÃxÿÒxÿÒxÿÒxÿÒxÿÒxÿÒxÿðÒÿðÒÿðÒÿðÒÿðÒÿðÒÿðÒÿðÒÿðÒÿðÒÿðÒÿðÒÿðÒÿðÒÿðÒÿðÒÿÒxÿÒxÿÒxÿÒxÿÒxÿÒxÿÃxÿÃxÿÃxÿÃxÿÃxÿÃxÿÃxÿÃxÿÃxÿÃxÿÃxÿÃxÿÃxÿÃxÿÃxÿÃxÿÃxÿÃxÿÃxÿÃxÿÃxÿÃxÿÃxÿÃxÿÃxÿÃxÿÃxÿÃxÿÃxÿÃxÿÃxÿÃxÿÃxÿÃxÿÃxÿÃxÿÃxÿÃiÿÃiÿÃiÿÃiÿÃiÿÃiÿÃiÿÃiÿÃiÿÃiÿÃiÿÃiÿÃiÿÃiÿÃiÿÃiÿÃiÿÃiÿÃiÿÃiÿÃiÿÃiÿÃiÿÃiÿÃiÿÃiÿÃiÿÃiÿÃiÿÃiÿÃiÿÃiÿÃiÿÃiÿÃiÿÃiÿÃiÿÃiÿÃiÿÃiÿÃiÿÃiÿÃiÿÃiÿÃiÿÃiÿÃiÿÃiÿÃiÿÃiÿÃiÿÃiÿÃiÿÃiÿÃiÿÃiÿÃiÿÃiÿÃiÿÃiÿÃi--Z--Z--Z--Z--Z--Z--Z--Z--Z--Z--Z--Z--Z--Z--Z--Z--Z--Z--Z--Z--Z--Z--Z--Z--Z--Z¥¥¥´¥¥´´´Ã´´ÃÃÃÒÃÃÒÒÒáÒÒááÒðááððáððáððáððá--Z--Z--Z--Z--Z--Z--Z--Z--Z--Z--Z--Z--Z--Z--Z--Z--Z--Z--Z--Z--Z--Z--Z--Z--Z--Z--Z--Z--Z--Z--Z--Z--Z--Z--Z--Z--Z--Z--Z--Z--Z--Z--Z--Z--Z--Z--Z--Z--Z--Z--Z--Z--Z--Z--Z--Z--Z--Z--Z--Z--Z--Z--Z--Z--Z--Z--Z--Z--Z--Z--Z--Z--Z--Z--Z--Z--Z--Z--ZÿÃiÿÃiÿÃiÿÃiÿÃiÿÃiÿÃiÿÃiÿÃiÿÃiÿÃiÿÃiÿÃiÿÃiÿÃiÿÃiÿÃiÿÃiÿÃiÿÃiÿÃiÿÃiððáððáððáÿÃiÿÃiÿÃiÿÃiÿÃxÿÃxÿÃxÿÃxÿÃxÿÃxÿÃxÿÃxÿÃxÿÃxÿÃxÿÃxÿÃxÿÃxÿÃxÿÃxÿÃxÿÃxÿÃxÿÃxÿÃxÿÃxÿÃxÿÃxÿÃxÿÃxÿÃxÿÃxÿÃxÿÃxÿÃxÿÃxÿÃxÿÃxÿÃxÿÃxÿÃxÿÃxÿÃxÿÃxÿÃxÿÃxÿÃxÿÒxÿÒxÿÒxÿÒxÿÒxÿÒxÿÒxÿÒxÿÒxÿÒxÿÒxÿÒxÿÒxÿðÒÿðÒÿðÒÿðÒÿðÒÿðÒÿðÒÿðÒÿÒxÿÒxÿÒxÿÒxÿÒxÿÒxÿÒxÿÒxÿÒxÿÒxÿÒxÿÒxÿÒxÿÃxÿÃxÿÃxÿÃxÿÃxÿÃxÿÃxÿÃxÿÃxÿÃxÿÃxÿÃxÿÃxÿÃxÿÃxÿÃxÿÃxÿÃxÿÃxÿÃxÿÃxÿÃxÿÃxÿÃxÿÃxÿÃxÿÃxÿÃxÿÃxÿÃxÿÃxÿÃxÿÃxÿÃxÿÃxÿÃxÿÃxÿÃxÿÃxÿÃxÿÃxÿÃxÿÃxÿÃiÿÃiÿÃiÿÃiÿÃiÿÃiÿÃiÿÃiÿÃiÿÃiÿÃiÿÃiÿÃiÿÃiÿÃiÿÃiÿÃiÿÃiÿÃiÿÃiÿÃiÿÃiÿÃiÿÃiÿÃiÿÃiÿÃiÿÃiÿÃiÿÃiÿÃiÿÃiÿÃiÿÃiÿÃiÿÃiÿÃiÿÃiÿÃiÿÃiÿÃiÿÃiÿÃiÿÃiÿÃiÿÃiÿÃiÿÃiÿÃiÿÃiÿÃiÿÃi--Z--Z--Z--Z--Z--Z--Z--Z--Z--Z--Z--Z--Z--Z--Z--Z--Z--Z--Z--Z--Z--Z--Z--Z--Z--Z¥¥¥´¥¥´´´Ã´´ÃÃÃÒÃÃÒÒÒáÒÒááÒðááððáððáððáððá--Z--Z--Z--Z--Z--Z--Z--Z--Z--Z--Z--Z--Z--Z--Z--Z--Z--Z--Z--Z--Z--Z--Z--Z--Z--Z--Z--Z--Z--Z--Z--Z--Z--Z--Z--Z--Z--Z--Z--Z--Z--Z--Z--Z--Z--Z--Z--Z--Z--Z--Z--Z--Z--Z--Z--Z--Z--Z--Z--Z--Z--Z--Z--Z--Z--Z--Z--Z--Z--Z--Z--Z--Z--Z--Z--Z--Z--Z--Z--ZÿÃiÿÃiÿÃiÿÃiÿÃiÿÃiÿÃiÿÃiÿÃiÿÃiÿÃiÿÃiÿÃiÿÃiÿÃxÿÃxÿÃxÿÃxÿÃxÿÃxÿÃxððáððáððáÿÃxÿÃxÿÃxÿÃxÿÃxÿÃxÿÃxÿÃxÿÃxÿÃxÿÃxÿÃxÿÃxÿÃxÿÃxÿÃxÿÃxÿÃxÿÃxÿÃxÿÃxÿÃxÿÃxÿÃxÿÃxÿÃxÿÃxÿÃxÿÃxÿÃxÿÃxÿÃxÿÃxÿÃxÿÃxÿÃxÿÃxÿÃxÿÃx--Z--Z--Z--Z--Z--ZÿÒxÿÒxÿÒxÿÒxÿÒxÿÒxÿÒxÿÒxÿÒxÿÒxÿÒxÿÒxÿÒxÿÒxÿÒxÿÒxÿÒxÿÒxÿÒxÿÒxÿÒxÿÒxÿÒxÿÒxÿÒxÿÒxÿÒxÿÒxÿÒxÿÒxÿÒxÿÒxÿÒxÿÒxÿÒxÿÒxÿÒxÿÒxÿÒxÿÃxÿÃxÿÃxÿÃxÿÃxÿÃxÿÃxÿÃxÿÃxÿÃxÿÃxÿÃxÿÃxÿÃxÿÃxÿÃxÿÃxÿÃxÿÃxÿÃxÿÃxÿÃxÿÃxÿÃxÿÃxÿÃxÿÃxÿÃxÿÃxÿÃxÿÃxÿÃxÿÃxÿÃxÿÃxÿÃxÿÃxÿÃxÿÃxÿÃxÿÃxÿÃxÿÃxÿÃxÿÃxÿÃxÿÃxÿÃxÿÃxÿÃxÿÃxÿÃxÿÃxÿÃxÿÃiÿÃiÿÃiÿÃiÿÃiÿÃiÿÃiÿÃiÿÃiÿÃiÿÃiÿÃiÿÃiÿÃiÿÃiÿÃiÿÃiÿÃiÿÃiÿÃiÿÃiÿÃiÿÃiÿÃiÿÃiÿÃiÿÃiÿÃiÿÃiÿÃiÿÃiÿÃiÿÃiÿÃiÿÃiÿÃiÿÃiÿÃi-Z-Z-Z-Z-Z-Z-Z-Z-Z-Z-Z-Z-Z-Z-Z-Z-Z-Z-Z-Z-Z-Z-Z-Z-Z-Z¥¥¥´¥¥´´´Ã´´ÃÃÃÒÃÃÒÒÒáÒÒááÒðááððáððáððáððá-Z-Z-Z-Z-Z-Z-Z-Z-Z-Z-Z-Z-Z-Z-Z-Z-Z-Z-Z-Z-Z-Z-Z-Z-Z-Z-Z-Z-Z-Z-Z-Z-Z-Z-Z-Z-Z-Z-Z-Z-Z-Z-Z-Z-Z-Z-Z-Z-Z-Z-Z-Z-Z-Z-Z-Z-Z-Z-Z-Z-Z-Z-Z-Z-Z-Z-Z-Z-Z-Z-Z-Z-Z-Z-Z-Z-Z-Z-Z-Z-ZÿÃxÿÃxÿÃxÿÃxÿÃxÿÃxÿÃxÿÃxÿÃxÿÃxÿÃxÿÃxÿÃxÿÃxÿÃxÿÃxÿÃxÿÃxÿÃxÿÃxððáððáððáððáÿÃxÿÃxÿÃxÿÃxÿÃxÿÃxÿÃxÿÃxÿÃxÿÃxÿÃxÿÃxÿÃxÿÃxÿÃxÿÃxÿÃxÿÃxÿÃxÿÃxÿÃxÿÃxÿÃxÿÃxÿÃxÿÃxÿÃxÿÃxÿÃxÿÃxÿÃxÿÃxÿÃxÿÃxÿÃx-Z-Z-Z-Z-Z-Z-Z-Z-Z-Z-Z-ZÿÒxÿÒxÿÒxÿÒxÿÒxÿÒxÿÒxÿÒxÿÒxÿÒxÿÒxÿÒxÿÒxÿÒxÿÒxÿÒxÿÒxÿÒxÿÒxÿÒxÿÒxÿÒxÿÒxÿÒxÿÒxÿÒxÿÒxÿÒxÿÒxÿÒxÿÒxÿÒxÿÒxÿÒxÿÒxÿÒxÿÒxÿÒxÿÒxÿÒxÿÒxÿÃxÿÃxÿÃxÿÃxÿÃxÿÃxÿÃxÿÃxÿÃxÿÃxÿÃxÿÃxÿÃxÿÃxÿÃxÿÃxÿÃxÿÃxÿÃxÿÃxÿÃxÿÃxÿÃxÿÃxÿÃxÿÃxÿÃxÿÃxÿÃxÿÃxÿÃxÿÃxÿÃxÿÃxÿÃxÿÃxÿÃxÿÃxÿÃxÿÃxÿÃxÿÃxÿÃxÿÃxÿÃxÿÃxÿÃxÿÃxÿÃxÿÃxÿÃxÿÃxÿÃxÿÃxÿÃxÿÃxÿÃxÿÃxÿÃxÿÃxÿÃxÿÃxÿÃxÿÃxÿÃxÿÃxÿÃxÿÃxÿÃxÿÃxÿÃxÿÃxÿÃxÿÃxÿÃxÿÃxÿÃxÿÃiÿÃiÿÃiÿÃiÿÃiÿÃiÿÃiÿÃiÿÃiÿÃi-Z-Z-Z-Z-Z-Z-Z-Z-Z-Z-Z-Z-Z-Z-Z-Z-Z-Z-Z-Z-Z-Z-Z-Z-Z¥–¥¥¥¥´¥¥´´´Ã´´ÃÃÃÒÃÃÒÒÒáÒÒááÒðááððáððáððáððáððá-Z-Z-Z-Z-Z-Z-Z-Z-Z-Z-Z-Z-Z-Z-Z-Z-Z-Z-Z-Z-Z-Z-Z-Z-Z-Z-Z-Z-Z-Z-Z-Z-Z-Z-Z-Z-Z-Z-Z-Z-Z-Z-Z-Z-Z-Z-Z-Z-Z-Z-Z-Z-Z-Z-Z-Z-Z-Z-Z-Z-Z-Z-Z-Z-Z-Z-Z-Z-Z-Z-Z-Z-Z-Z-Z-Z-Z-Z-Z-Z-ZÿÃxÿÃxÿÃxÿÃxÿÃxÿÃxÿÃxÿÃxÿÃxÿÃxÿÃxÿÃxÿÃxÿÃxÿÃxÿÃxÿÃxÿÃxÿÃxððáððáððáððáÿÃxÿÃxÿÃxÿÃxÿÃxÿÃxÿÃxÿÃxÿÃxÿÃxÿÃxÿÃxÿÃxÿÃxÿÃxÿÃxÿÃxÿÃxÿÃxÿÃxÿÃxÿÃxÿÃxÿÃxÿÃxÿÃxÿÃxÿÃxÿÃxÿÃxÿÃxÿÃxÿÒx-Z-Z-Z-Z-Z-Z-Z-Z-Z-Z-Z-Z-Z-Z-Z-ZÿÒxÿÒxÿÒxÿÒxÿÒxÿÒxÿÒxÿÒxÿÒxÿÒxÿÒxÿÒxÿÒxÿÒxÿÒxÿÒxÿÒxÿÒxÿÒxÿÒxÿÒxÿÒxÿÒxÿÒxÿÒxÿÒxÿÒxÿÒxÿÒxÿÒxÿÒxÿÒxÿÒxÿÒxÿÒxÿÒxÿÒxÿÒxÿÒxÿÒxÿÒxÿÒxÿÒxÿÒxÿÒxÿÃxÿÃxÿÃxÿÃxÿÃxÿÃxÿÃxÿÃxÿÃxÿÃxÿÃxÿÃxÿÃxÿÃxÿÃxÿÃxÿÃxÿÃxÿÃxÿÃxÿÃxÿÃxÿÃxÿÃxÿÃxÿÃxÿÃxÿÃxÿÃxÿÃxÿÃxÿÃxÿÃxÿÃxÿÃxÿÃxÿÃxÿÃxÿÃxÿÃxÿÃxÿÃxÿÃxÿÃxÿÃxÿÃxÿÃxÿÃxÿÃxÿÃxÿÃxÿÃxÿÃxÿÃxÿÃxÿÃxÿÃxÿÃxÿÃxÿÃxÿÃxÿÃxÿÃxÿÃxÿÃxÿÃxÿÃxÿÃxÿÃxÿÃxÿÃxÿÃxÿÃxÿÃxÿÃxÿÃxÿÃxÿÃxÿÃxÿÃxÿÃx-Z-Z-Z-Z-Z-Z-Z-Z-Z-Z-Z-Z-Z-Z-Z-Z-Z-Z-Z-Z-Z-Z-Z-Z-Z¥–¥¥¥¥´¥¥´´´Ã´´ÃÃÃÒÃÃÒÒÒáÒÒááÒðááððáððáððáððáððá-Z-Z-Z-Z-Z-Z-Z-Z-Z-Z-Z-Z-Z-Z-Z-Z-Z-Z-Z-Z-Z-Z-Z-Z-Z-Z-Z-Z-Z-Z-Z-Z-Z-Z-Z-Z-Z-Z-Z-Z-Z-Z-Z-Z-Z-Z-Z-Z-Z-Z-Z-Z-Z-Z-Z-Z-Z-Z-Z-Z-Z-Z-Z-Z-Z-Z-Z-Z-Z-Z-Z-Z-Z-Z-Z-Z-Z-Z-Z-Z-Z-ZÿÃxÿÃxÿÃxÿÃxÿÃxÿÃxÿÃxÿÃxÿÃxÿÃxÿÃxÿÃxÿÃxÿÃxÿÃxÒ--ÿÃxÿÃxððáððáððáððáððáÿÃxÿÃxÿÃxÿÃxÿÃxÿÃxÿÃxÿÃxÿÃxÿÃxÿÃxÿÃxÿÃxÿÃxÿÃxÿÃxÿÃxÿÃxÿÃxÿÃxÿÃxÿÃxÿÃxÿÃxÿÒxÿÒxÿÒxÿÒxÿÒxÿÒxÿÒx-Z-Z-Z-Z-Z-Z-Z-Z-Z-Z-Z-Z-Z-Z-Z-Z-Z-ZÿÒxÿÒxÿÒxÿÒxÿÒxÿÒxÿÒxÿÒxÿÒxÿÒxÿÒxÿÒxÿÒxÿÒxÿÒxÿÒxÿÒxÿÒxÿÒxÿÒxÿÒxÿÒxÿÒxÿÒxÿÒxÿÒxÿÒxÿÒxÿÒxÿÒxÿÒxÿÒxÿÒxÿÒxÿÒxÿÒxÿÒxÿÒxÿÒxÿÒxÿÒxÿÒxÿÒxÿÒxÿÒxÿÒxÿÒxÿÒxÿÒxÿÒxÿÒxÿÃxÿÃxÿÃxÿÃxÿÃxÿÃxÿÃxÿÃxÿÃxÿÃxÿÃxÿÃxÿÃxÿÃxÿÃxÿÃxÿÃxÿÃxÿÃxÿÃxÿÃxÿÃxÿÃxÿÃxÿÃxÿÃxÿÃxÿÃxÿÃxÿÃxÿÃxÿÃxÿÃxÿÃxÿÃxÿÃxÿÃxÿÃxÿÃxÿÃxÿÃxÿÃxÿÃxÿÃxÿÃxÿÃxÿÃxÿÃxÿÃxÿÃxÿÃxÿÃxÿÃxÿÃxÿÃxÿÃxÿÃxÿÃxÿÃxÿÃxÿÃxÿÃxÿÃxÿÃxÿÃxÿÃxÿÃxÿÃxÿÃxÿÃxÿÃxÿÃxÿÃxÿÃx-K-K-K-K-K-K-K-K-K-K-K-K-K-K-K-K-K-K-K-K-K-K-K-K-K¥–¥¥¥¥´¥¥´´´Ã´´ÃÃÃÒÃÃÒÒÒáÒÒááÒðááððáððáððáððáððá-K-K-K-K-K-K-K-K-K-K-K-K-K-K-K-K-K-K-K-K-K-K-K-K-K-K-K-K-K-K-K-K-K-K-K-K-K-K-K-K-K-K-K-K-K-K-K-K-K-K-K-K-K-K-K-K-K-K-K-K-K-K-K-K-K-K-K-K-K-K-K-K-K-K-K-K-K-K-K-K-K-K-K-KÿÃxÿÃxÿÃxÿÃxÿÃxÿÃxÿÃxÿÃxÿÃxÿÃxÿÃxÿÃxÿÃxÒ--ÿÃxÿÃxððáððáððáððáððáÿÃxÿÃxÿÃxÿÃxÿÃxÿÃxÿÃxÿÃxÿÃxÿÃxÿÃxÿÃxÿÒxÿÒxÿÒxÿÒxÿÒxÿÒxÿÒxÿÒxÿÒxÿÒxÿÒxÿÒxÿÒxÿÒxÿÒxÿÒxÿÒx-K-K-K-K-K-K-K-K-K-K-K-K-K-K-K-K-K-K-K-K-K-KÿÒxÿÒxÿÒxÿÒxÿÒxÿÒxÿÒxÿÒxÿÒxÿÒxÿÒxÿÒxÿÒxÿÒxÿÒxÿÒxÿÒxÿÒxÿÒxÿÒxÿÒxÿÒxÿÒxÿÒxÿÒxÿÒxÿÒxÿÒxÿÒxÿÒxÿÒxÿÒxÿÒxÿÒxÿÒxÿÒxÿÒxÿÒxÿÒxÿÒxÿÒxÿÒxÿÒxÿÒxÿÒxÿÒxÿÒxÿÒxÿÒxÿÒxÿÒxÿÒxÿÒxÿÒxÿÒxÿÒxÿÒxÿÒxÿÒxÿÒxÿÒxÿÃxÿÃxÿÃxÿÃxÿÃxÿÃxÿÃxÿÃxÿÃxÿÃxÿÃxÿÃxÿÃxÿÃxÿÃxÿÃxÿÃxÿÃxÿÃxÿÃxÿÃxÿÃxÿÃxÿÃxÿÃxÿÃxÿÃxÿÃxÿÃxÿÃxÿÃxÿÃxÿÃxÿÃxÿÃxÿÃxÿÃxÿÃxÿÃxÿÃxÿÃxÿÃxÿÃxÿÃxÿÃxÿÃxÿÃxÿÃxÿÃxÿÃxÿÃxÿÃxÿÃxÿÃxÿÃxÿÃxÿÃxÿÃxÿÃxÿÃxÿÃxÿÃx-K-K-K-K-K-K-K-K-K-K-K-K-K-K-K-K-K-K-K-K-K-K-K-K-K¥–¥¥¥¥´¥¥´´´Ã´´ÃÃÃÒÃÃÒÒÒáÒÒááÒðááððáððáððáððáððá-K-K-K-K-K-K-K-K-K-K-K-K-K-K-K-K-K-K-K-K-K-K-K-K-K-K-K-K-K-K-K-K-K-K-K-K-K-K-K-K-K-K-K-K-K-K-K-K-K-K-K-K-K-K-K-K-K-K-K-K-K-K-K-K-K-K-K-K-K-K-K-K-K-K-K-K-K-K-K-K-K-K-K-K-KÿÃxÿÃxÿÃxÿÃxÿÃxÿÃxÿÃxÿÃxÿÃxÿÃxÿÃxÒ--Ò--ÿÒxÿÒxððáððáððáððáððáððáÿÒxÿÒxÿÒxÿÒxÿÒxÿÒxÿÒxÿÒxÿÒxÿÒxÿÒxÿÒxÿÒxÿÒxÿÒxÿÒxÿÒxÿÒxÿÒxÿÒxÿÒxÿÒxÿÒxÿÒxÿÒxÿÒxÿÒx-K-K-K-K-K-K-K-K-K-K-K-K-K-K-K-K-K-K-K-K-K-K-K-K-KÿÒxÿÒxÿÒxÿÒxÿÒxÿÒxÿÒxÿÒxÿÒxÿÒxÿÒxÿÒxÿÒxÿÒxÿÒxÿÒxÿÒxÿÒxÿÒxÿÒxÿÒxÿÒxÿÒxÿÒxÿÒxÿÒxÿÒxÿÒxÿÒxÿÒxÿÒxÿÒxÿÒxÿÒxÿÒxÿÒxÿÒxÿÒxÿÒxÿÒxÿÒxÿÒxÿÒxÿÒxÿÒxÿÒxÿÒxÿÒxÿÒxÿÒxÿÒxÿÒxÿÒxÿÒxÿÒxÿÒxÿÒxÿÒxÿÒxÿÒxÿÒxÿÒxÿÒxÿÒxÿÒxÿÒxÿÒxÿÒxÿÒxÿÒxÿÒxÿÒxÿÒxÿÒxÿÒxÿÒxÿÒxÿÒxÿÃxÿÃxÿÃxÿÃxÿÃxÿÃxÿÃxÿÃxÿÃxÿÃxÿÃxÿÃxÿÃxÿÃxÿÃxÿÃxÿÃxÿÃxÿÃxÿÃxÿÃxÿÃxÿÃxÿÃxÿÃxÿÃxÿÃxÿÃxÿÃxÿÃxÿÃxÿÃxÿÃxÿÃxÿÃxÿÃxÿÃxÿÃxÿÃxÿÃxÿÃxÿÃxÿÃx-K-K-K-K-K-K-K-K-K-K-K-K-K-K-K-K-K-K-K-K-K-K-K-K-K¥–¥¥¥¥´¥¥´´´Ã´´ÃÃÃÒÃÃÒÒÒáÒÒááÒðááððáððáððáððáððá-K-K-K-K-K-K-K-K-K-K-K-K-K-K-K-K-K-K-K-K-K-K-K-K-K-K-K-K-K-K-K-K-K-K-K-K-K-K-K-K-K-K-K-K-K-K-K-K-K-K-K-K-K-K-K-K-K-K-K-K-K-K-K-K-K-K-K-K-K-K-K-K-K-K-K-K-K-K-K-K-K-K-K-K-K-K-KÿÒxÿÒxÿÒxÿÒxÿÒxÿÒxÿÒxÿÒxÿÒxÒ--Ò---K-Kððáððáððáððáððáððá-K-KÿÒxÿÒxÿÒxÿÒxÿÒxÿÒxÿÒxÿÒxÿÒxÿÒxÿÒxÿÒxÿÒxÿÒxÿÒxÿÒxÿÒxÿÒxÿÒxÿÒxÿÒxÿÒxÿÒxÿÒx-K-K-K-K-K-K-K-K-K-K-K-K-K-K-K-K-K-K-K-K-K-K-K-K-K-K-KÿÒxÿÒxÿÒxÿÒxÿÒxÿÒxÿÒxÿÒxÿÒxÿÒxÿÒxÿÒxÿÒxÿÒxÿÒxÿÒxÿÒxÿÒxÿÒxÿÒxÿÒxÿÒxÿÒxÿÒxÿÒxÿÒxÿÒxÿÒxÿÒxÿÒxÿÒxÿÒxÿÒxÿÒxÿÒxÿÒxÿÒxÿÒxÿÒxÿÒxÿÒxÿÒxÿÒxÿÒxÿÒxÿÒxÿÒxÿÒxÿÒxÿÒxÿÒxÿÒxÿÒxÿÒxÿÒxÿÒxÿÒxÿÒxÿÒxÿÒxÿÒxÿÒxÿÒxÿÒxÿÒxÿÒxÿÒxÿÒxÿÒxÿÒxÿÒxÿÒxÿÒxÿÒxÿÒxÿÒxÿÒxÿÒxÿÒxÿÒxÿÒxÿÒxÿÒxÿÒxÿÒxÿÒxÿÒxÿÒxÿÒxÿÒxÿÒxÿÒxÿÒxÿÒxÿÒxÿÒxÿÒxÿÒxÿÒxÿÒxÿÒxÿÒxÿÒxÿÒxÿÒxÿÒxÿÒxÿÒxÿÒxÿÒxÿÒxÿÒxÿÒxÿÒxÿÒxÿÒxÿÒxÿÒxÿÒxÿÒx-K-K-K-K-K-K-K-K-K-K-K-K-K-K-K-K-K-K-K-K-K-K-K-K-K–-–-¥-¥-¥-´-´-Ã-Ã--Ò--Ò--Ò--Ò--Ò--Ò--Ò---K-K-K-K-K-K-K-K-K-K-K-K-K-K-K-K-K-K-K-K-K-K-K-K-K-K-K-K-K-K-K-K-K-K-K-K-K-K-K-K-K-K-K-K-K-K-K-K-K-K-K-K-K-K-K-K-K-K-K-K-K-K-K-K-K-K-K-K-K-K-K-K-K-K-K-K-K-K-K-K-K-K-K-K-K-K-K-K-K-K-K-K-K-K-KÒ--Ò--Ò---K-Kððáððáððáððáððáððáððá-K-K-K-K-KÿÒxÿÒxÿÒxÿÒxÿÒxÿÒxÿÒxÿÒxÿÒxÿÒxÿÒxÿÒxÿÒxÿÒxÿÒxÿÒxÿÒxÿÒx-K-K-K-K-K-K-K-K-K-K-K-K-K-K-K-K-K-K-K-K-K-K-K-K-K-K-K-K-K-K-KÿÒxÿÒxÿÒxÿÒxÿÒxÿÒxÿÒxÿÒxÿÒxÿÒxÿÒxÿÒxÿÒxÿÒxÿÒxÿÒxÿÒxÿÒxÿÒxÿÒxÿÒxÿÒxÿÒxÿÒxÿÒxÿÒxÿÒxÿÒxÿÒxÿÒxÿÒxÿÒxÿÒxÿÒxÿÒxÿÒxÿÒxÿÒxÿÒxÿÒxÿÒxÿÒxÿÒxÿÒxÿÒxÿÒxÿÒxÿÒxÿÒxÿÒxÿÒxÿÒxÿÒxÿÒxÿÒxÿÒxÿÒxÿÒxÿÒxÿÒxÿÒxÿÒxÿÒxÿÒxÿÒxÿÒxÿÒxÿÒxÿÒxÿÒxÿÒxÿÒxÿÒxÿÒxÿÒxÿÒxÿÒxÿÒxÿÒxÿÒxÿÒxÿÒxÿÒxÿÒxÿÒxÿÒxÿÒxÿÒxÿÒxÿÒxÿÒxÿÒxÿÒxÿÒxÿÒxÿÒxÿÒxÿÒxÿÒxÿÒxÿÒxÿÒxÿÒxÿÒxÿÒxÿÒxÿÒxÿÒxÿÒxÿÒxÿÒxÿÒxÿÒxÿÒxÿÒxÿÒxÿÒxÿÒx¥–i¥–i¥–i¥–i¥–i¥–i¥–i¥–i¥–i¥–i¥–i¥–i¥–i¥–i¥–i¥–i¥–i¥–i¥–i¥–i¥–i¥–i¥–i¥–i¥–i–-–-¥-¥-¥-´-´-Ã-Ã--Ò--Ò--Ò--Ò--Ò--Ò--Ò--¥–x¥–x¥–x¥–x¥–x¥–x¥–x¥–x¥–x¥–x¥–x¥–x¥–x¥–x¥–x¥–x¥–x¥–x¥–x¥–x¥–x¥–x¥–x¥–x¥–x¥–x¥–x¥–x¥–x¥–x¥–x¥–x¥–x¥–x¥–x¥–x¥–x¥–x¥–x¥–x¥–x¥–x¥–x¥–x¥–x¥–x¥–x¥–x¥–x¥–x¥–x¥–x¥–x¥–x¥–x¥–x¥–x¥–x¥–x¥–x¥–x¥–x¥–x¥–x¥–x¥–x¥–x¥–x¥–x¥–x¥–x¥–x¥–x¥–x¥–x¥–x¥–x¥–x¥–x¥–x¥–x¥–x¥–x¥–x¥–x¥–x¥–x¥–x¥–x¥–x¥–x¥–x¥–x¥–x¥–xÒ--Ò--Ò--¥–x¥–xððáððáððáððáððáððáððá¥–x¥–x¥–x¥–x¥–x¥–x¥–x¥–x¥–x¥–x¥–x¥–x¥–x¥–x¥–x¥–x¥–x¥–x¥–x¥–x¥–x¥–x¥–x¥–x¥–x¥–x¥–x¥–x¥–x¥–x¥–x¥–x¥–x¥–x¥–x¥–x¥–x¥–x¥–x¥–x¥–x¥–x¥–x¥–x¥–x¥–x¥–x¥–x¥–x¥–x¥–x¥–x¥–x¥–x¥–x¥–x¥–x¥–x¥–x¥–x¥–x¥–x¥–x¥–x¥–x¥–x¥–x¥–x¥–x¥–x¥–x¥–x¥–x¥–x¥–x¥–x¥–x¥–x¥–x¥–x¥–x¥–x¥–x¥–x¥–x¥–x¥–x¥–x¥–x¥–x¥–x¥–x¥–x¥–x¥–x¥–x¥–x¥–x¥–x¥–x¥–x¥–x¥–x¥–x¥–x¥–x¥–x¥–x¥–x¥–x¥–x¥–x¥–x¥–x¥–x¥–x¥–x¥–x¥–x¥–x¥–x¥–x¥–x¥–x¥–x¥–x¥–x¥–x¥–x¥–x¥–x¥–x¥–x¥–x¥–x¥–x¥–x¥–x¥–x¥–x¥–x¥–x¥–x¥–x¥–x¥–x¥–x¥–x¥–x¥–x¥–x¥–x¥–x¥–x¥–x¥–x¥–x¥–x¥–x¥–x¥–x¥–x¥–x¥–x¥–x¥–x¥–x¥–x¥–x¥–x¥–x¥–x¥–i¥–i¥–i¥–i¥–i¥–i¥–i¥–i¥–i¥–i¥–i¥–i¥–i¥–i¥–i¥–i¥–i¥–i¥–i¥–i¥–i¥–i¥–i¥–i¥–i–-–-¥-¥-¥-´-´-Ã-Ã--Ò--Ò--Ò--Ò--Ò--Ò--Ò--¥–i¥–i¥–i¥–i¥–i¥–i¥–i¥–i¥–i¥–i¥–i¥–i¥–i¥–i¥–i¥–i¥–i¥–i¥–i¥–i¥–i¥–i¥–i¥–i¥–i¥–i¥–i¥–i¥–i¥–i¥–i¥–i¥–i¥–i¥–i¥–i¥–i¥–i¥–i¥–i¥–i¥–i¥–i¥–i¥–i¥–i¥–i¥–i¥–i¥–i¥–i¥–i¥–i¥–i¥–i¥–i¥–i¥–i¥–i¥–i¥–i¥–i¥–i¥–i¥–i¥–i¥–i¥–i¥–i¥–i¥–i¥–i¥–i¥–i¥–i¥–i¥–i¥–i¥–i¥–i¥–i¥–i¥–i¥–i¥–i¥–i¥–i¥–i¥–i¥–i¥–i¥–i¥–i¥–iÒ--Ò--Ò--Ò--¥–x¥–xððáððáððáððáððáððáððáððá¥–x¥–x¥–x¥–x¥–x¥–x¥–x¥–x¥–x¥–x¥–x¥–x¥–x¥–x¥–x¥–x¥–x¥–x¥–x¥–x¥–x¥–x¥–x¥–x¥–x¥–x¥–x¥–x¥–x¥–x¥–x¥–x¥–x¥–x¥–x¥–x¥–x¥–x¥–x¥–x¥–x¥–x¥–x¥–x¥–x¥–x¥–x¥–x¥–x¥–x¥–x¥–x¥–x¥–x¥–x¥–x¥–x¥–x¥–x¥–x¥–x¥–x¥–x¥–x¥–x¥–x¥–x¥–x¥–x¥–x¥–x¥–x¥–x¥–x¥–x¥–x¥–x¥–x¥–x¥–x¥–x¥–x¥–x¥–x¥–x¥–x¥–x¥–x¥–x¥–x¥–x¥–x¥–x¥–x¥–x¥–x¥–x¥–x¥–x¥–x¥–x¥–x¥–x¥–x¥–x¥–x¥–x¥–x¥–x¥–x¥–x¥–x¥–x¥–x¥–x¥–x¥–x¥–x¥–x¥–x¥–x¥–x¥–x¥–x¥–x¥–x¥–x¥–x¥–x¥–i¥–i¥–i¥–i¥–i¥–i¥–i¥–i¥–i¥–i¥–i¥–i¥–i¥–i¥–i¥–i¥–i¥–i¥–i¥–i¥–i¥–i¥–i¥–i¥–i¥–i¥–i¥–i¥–i¥–i¥–i¥–i¥–i¥–i¥–i¥–i¥–i¥–i¥–i¥–i¥–i¥–i¥–i¥–i¥–i¥–i¥–i¥–i¥–i¥–i¥–i¥–i¥–i¥–i¥–i¥–i¥–i¥–i¥–i¥–i¥–i¥–i¥–i¥–i¥–i¥–i¥–i–-–-¥-¥-¥-´-´-Ã-Ã--Ò--Ò--Ò--Ò--Ò--Ò--Ò--¥–i¥–i¥–i¥–i¥–i¥–i¥–i¥–i¥–i¥–i¥–i¥–i¥–i¥–i¥–i¥–i¥–i¥–i¥–i¥–i¥–i¥–i¥–i¥–i¥–i¥–i¥–i¥–i¥–i¥–i¥–i¥–i¥–i¥–i¥–i¥–i¥–i¥–i¥–i¥–i¥–i¥–i¥–i¥–i¥–i¥–i¥–i¥–i¥–i¥–i¥–i¥–i¥–i¥–i¥–i¥–i¥–i¥–i¥–i¥–i¥–i¥–i¥–i¥–i¥–i¥–i¥–i¥–i¥–i¥–i¥–i¥–i¥–i¥–i¥–i¥–i¥–i¥–i¥–i¥–i¥–i¥–i¥–i¥–i¥–i¥–i¥–i¥–i¥–i¥–i¥–i¥–i¥–i¥–iÒ--Ò--Ò--Ò--¥–i¥–iððáððáððáððáððáððáððáððá¥–i¥–i¥–i¥–i¥–i¥–i¥–i¥–x¥–x¥–x¥–x¥–x¥–x¥–x¥–x¥–x¥–x¥–x¥–x¥–x¥–x¥–x¥–x¥–x¥–x¥–x¥–x¥–x¥–x¥–x¥–x¥–x¥–x¥–x¥–x¥–x¥–x¥–x¥–x¥–x¥–x¥–x¥–x¥–x¥–x¥–x¥–x¥–x¥–xÿá‡ÿá‡ÿá‡ÿá‡ÿá‡ÿá‡ÿá‡ÿá‡ÿá‡ÿá‡ÿá‡ÿá‡ÿá‡ÿá‡ÿá‡ÿá‡ÿá‡ÿá‡ÿá‡ÿá‡ÿá‡ÿá‡ÿá‡ÿá‡¥–x¥–x¥–x¥–x¥–x¥–x¥–x¥–x¥–x¥–x¥–x¥–x¥–x¥–x¥–x¥–x¥–x¥–x¥–x¥–x¥–x¥–x¥–x¥–x¥–x¥–x¥–x¥–x¥–x¥–x¥–x¥–i¥–i¥–i¥–i¥–i¥–i¥–i¥–i¥–i¥–i¥–i¥–i¥–i¥–i¥–i¥–i¥–i¥–i¥–i¥–i¥–i¥–i¥–i¥–i¥–i¥–i¥–i¥–i¥–i¥–i¥–i¥–i¥–i¥–i¥–i¥–i¥–i¥–i¥–i¥–i¥–i¥–i¥–i¥–i¥–i¥–i¥–i¥–i¥–i¥–i¥–i¥–i¥–i¥–i¥–i¥–i¥–i¥–i¥–i¥–i¥–i¥–i¥–i¥–i¥–i¥–i¥–i¥‡i¥‡i¥‡i¥‡i¥‡i¥‡i¥‡i¥‡i¥‡i¥‡i¥‡i¥‡i¥‡i¥‡i¥‡i¥‡i¥‡i¥‡i¥‡i¥‡i¥‡i¥‡i¥‡i¥‡i¥‡i–-–-¥-¥-¥-´-´-Ã-Ã--Ò--Ò--Ò--Ò--Ò--Ò--Ò--¥‡i¥‡i¥‡i¥‡i¥‡i¥‡i¥‡i¥‡i¥‡i¥‡i¥‡i¥‡i¥‡i¥‡i¥‡i¥‡i¥‡i¥‡i¥‡i¥‡i¥‡i¥‡i¥‡i¥‡i¥‡i¥‡i¥‡i¥‡i¥‡i¥‡i¥‡i¥‡i¥‡i¥‡i¥‡i¥‡i¥‡i¥‡i¥‡i¥‡i¥‡i¥‡i¥‡i¥‡i¥‡i¥‡i¥‡i¥‡i¥‡i¥‡i¥‡i¥‡i¥‡i¥‡i¥‡i¥‡i¥‡i¥‡i¥‡i¥‡i¥–i¥–i¥–i¥–i¥–i¥–i¥–i¥–i¥–i¥–i¥–i¥–i¥–i¥–i¥–i¥–i¥–i¥–i¥–i¥–i¥–i¥–i¥–i¥–i¥–i¥–i¥–i¥–i¥–i¥–i¥–i¥–i¥–iÒ--Ò--Ò--Ò--Ò--¥–i¥–iððáððáððáððáððáððáððáððáððá¥–i¥–i¥–i¥–i¥–i¥–i¥–i¥–i¥–i¥–i¥–i¥–i¥–i¥–i¥–i¥–i¥–x¥–x¥–x¥–x¥–x¥–x¥–x¥–x¥–x¥–x¥–x¥–x¥–x¥–x¥–x¥–x¥–x¥–x¥–x¥–x¥–x¥–x¥–x¥–x¥–x¥–x¥–x¥–xÿÒ‡ÿÒ‡ÿÒ‡ÿÒ‡ÿÒ‡ÿÒ‡ÿÒ‡ÿÒ‡ÿÒ‡ÿÒ‡ÿÒ‡ÿÒ‡ÿÒ‡ÿÒ‡ÿÒ‡ÿÒ‡ÿÒ‡ÿÒ‡ÿÒ‡ÿÒ‡ÿÒ‡ÿÒ‡ÿÒ‡ÿÒ‡ÿÒ‡ÿÒ‡ÿÒ‡ÿÒ‡¥–x¥–x¥–x¥–x¥–x¥–x¥–x¥–x¥–x¥–x¥–x¥–x¥–x¥–x¥–x¥–x¥–i¥–i¥–i¥–i¥–i¥–i¥–i¥–i¥–i¥–i¥–i¥–i¥–i¥–i¥–i¥–i¥–i¥–i¥–i¥–i¥–i¥–i¥–i¥–i¥–i¥–i¥–i¥–i¥–i¥–i¥–i¥–i¥–i¥–i¥–i¥–i¥–i¥–i¥–i¥–i¥–i¥–i¥–i¥–i¥–i¥–i¥–i¥–i¥–i¥–i¥–i¥–i¥–i¥–i¥–i¥–i¥–i¥–i¥–i¥–i¥–i¥–i¥–i¥–i¥–i¥‡i¥‡i¥‡i¥‡i¥‡i¥‡i¥‡i¥‡i¥‡i¥‡i¥‡i¥‡i¥‡i¥‡i¥‡i¥‡i¥‡i¥‡i¥‡i¥‡i¥‡i¥‡i¥‡i¥‡i¥‡i¥‡i¥‡i¥‡i¥‡i¥‡i¥‡i¥‡i¥‡i¥‡i¥‡i¥‡i¥‡i¥‡i¥‡i¥‡i¥‡i¥‡i–-–-¥-¥-¥-´-´-Ã-Ã--Ò--Ò--Ò--Ò--Ò--Ò--Ò--¥‡i¥‡i¥‡i¥‡i¥‡i¥‡i¥‡i¥‡i¥‡i¥‡i¥‡i¥‡i¥‡i¥‡i¥‡i¥‡i¥‡i¥‡i¥‡i¥‡i¥‡i¥‡i¥‡i¥‡i¥‡i¥‡i¥‡i¥‡i¥‡i¥‡i¥‡i¥‡i¥‡i¥‡i¥‡i¥‡i¥‡i¥‡i¥‡i¥‡i¥‡i¥‡i¥‡i¥‡i¥‡i¥‡i¥‡i¥‡i¥‡i¥‡i¥‡i¥‡i¥‡i¥‡i¥‡i¥‡i¥‡i¥‡i¥‡i¥‡i¥‡i¥‡i¥‡i¥‡i¥‡i¥‡i¥‡i¥‡i¥‡i¥‡i¥‡i¥‡i¥‡i¥‡i¥‡i¥‡i¥‡i¥‡i¥‡i¥‡i¥‡i¥‡i¥‡i¥‡i¥‡i¥‡i¥‡i¥‡i¥‡i¥‡i¥‡i¥‡i¥‡iÒ--Ò--Ò--Ò--Ò--¥‡i¥‡iððáððáððáððáððáððáððáððáððá¥‡i¥‡i¥‡i¥‡i¥‡i¥‡i¥‡i¥‡i¥‡i¥–i¥–i¥–i¥–i¥–i¥–i¥–i¥–i¥–i¥–i¥–i¥–i¥–i¥–i¥–i¥–i¥–i¥–x¥–x¥–x¥–x¥–x¥–x¥–x¥–x¥–x¥–x¥–x¥–x¥–x¥–x¥–x¥–x¥–x¥–x¥–x¥–x¥–x¥–x¥–xÿÒ‡ÿÒ‡ÿÒ‡ÿÒ‡ÿÒ‡ÿÒ‡ÿÒ‡ÿÒ‡ÿÒ‡ÿÒ‡¥–x¥–x¥–x¥–x¥–x¥–x¥–x¥–x¥–x¥–x¥–x¥–x¥–x¥–x¥–x¥–x¥–x¥–x¥–x¥–x¥–x¥–x¥–x¥–i¥–i¥–i¥–i¥–i¥–i¥–i¥–i¥–i¥–i¥–i¥–i¥–i¥–i¥–i¥–i¥–i¥‡i¥‡i¥‡i¥‡i¥‡i¥‡i¥‡i¥‡i¥‡i¥‡i¥‡i¥‡i¥‡i¥‡i¥‡i¥‡i¥‡i¥‡i¥‡i¥‡i¥‡i¥‡i¥‡i¥‡i¥‡i¥‡i¥‡i¥‡i¥‡i¥‡i¥‡i¥‡i¥‡i¥‡i¥‡i¥‡i¥‡i¥‡i¥‡i¥‡i¥‡i¥‡i¥‡i¥‡i¥‡i¥‡i¥‡i¥‡i¥‡i¥‡i¥‡i¥‡i¥‡i¥‡i¥‡i¥‡i¥‡i¥‡i¥‡i¥‡i¥‡i¥‡i¥‡i¥‡i¥‡i¥‡i¥‡i¥‡i¥‡i¥‡i¥‡i¥‡i¥‡i¥‡i¥‡i¥‡i¥‡i¥‡i¥‡i¥‡i¥‡i¥‡i¥‡i¥‡i¥‡i¥‡i¥‡i¥‡i¥‡i¥‡i¥‡i¥‡i¥‡i¥‡i¥‡i¥‡i–-–-¥-¥-¥-´-´-Ã-Ã--Ò--Ò--Ò--Ò--Ò--Ò--Ò--¥‡i¥‡i¥‡i¥‡i¥‡i¥‡i¥‡i¥‡i¥‡i¥‡i¥‡i¥‡i¥‡i¥‡i¥‡i¥‡i¥‡i¥‡i¥‡i¥‡i¥‡i¥‡i¥‡i¥‡i¥‡i¥‡i¥‡i¥‡i¥‡i¥‡i¥‡i¥‡i¥‡i¥‡i¥‡i¥‡i¥‡i¥‡i¥‡i¥‡i¥‡i¥‡i¥‡i¥‡i¥‡i¥‡i¥‡i¥‡i¥‡i¥‡i¥‡i¥‡i¥‡i¥‡i¥‡i¥‡i¥‡i¥‡i¥‡i¥‡i¥‡i¥‡i¥‡i¥‡i¥‡i¥‡i¥‡i¥‡i¥‡i¥‡i¥‡i¥‡i¥‡i¥‡i¥‡i¥‡i¥‡i¥‡i¥‡i¥‡i¥‡i¥‡i¥‡i¥‡i¥‡i¥‡i¥‡i¥‡i¥‡i¥‡i¥‡i¥‡iÒ--Ò--Ò--Ò--Ò--Ò--¥‡i¥‡iððáððáððáððáððáððáððáððáððáððá¥‡i¥‡i¥‡i¥‡i¥‡i¥‡i¥‡i¥‡i¥‡i¥‡i¥‡i¥‡i¥‡i¥‡i¥‡i¥‡i¥‡i¥‡i¥‡i¥‡i¥‡i¥‡i¥‡i¥‡i¥‡i¥‡i¥‡i¥‡i¥‡i¥‡i¥‡i¥‡i¥‡i¥–i¥–i¥–i¥–x¥–x¥–x¥–x¥–x¥–x¥–x¥–x¥–x¥–x¥–x¥–x¥–x¥–x¥–x¥–x¥–x¥–x¥–x¥–x¥–x¥–x¥–x¥–x¥–x¥–x¥–x¥–x¥–x¥–x¥–x¥–x¥–x¥–x¥–x¥–x¥–x¥–x¥–x¥–x¥–x¥–x¥–x¥–i¥–i¥–i¥‡i¥‡i¥‡i¥‡i¥‡i¥‡i¥‡i¥‡i¥‡i¥‡i¥‡i¥‡i¥‡i¥‡i¥‡i¥‡i¥‡i¥‡i¥‡i¥‡i¥‡i¥‡i¥‡i¥‡i¥‡i¥‡i¥‡i¥‡i¥‡i¥‡i¥‡i¥‡i¥‡i¥‡i¥‡i¥‡i¥‡i¥‡i¥‡i¥‡i¥‡i¥‡i¥‡i¥‡i¥‡i¥‡i¥‡i¥‡i¥‡i¥‡i¥‡i¥‡i¥‡i¥‡i¥‡i¥‡i¥‡i¥‡i¥‡i¥‡i¥‡i¥‡i¥‡i¥‡i¥‡i¥‡i¥‡i¥‡i¥‡i¥‡i¥‡i¥‡i¥‡i¥‡i¥‡i¥‡i¥‡i¥‡i¥‡i¥‡i¥‡i¥‡i¥‡i¥‡i¥‡i¥‡i¥‡i–‡i–‡i–‡i–‡i–‡i–‡i–‡i–‡i–‡i–‡i–‡i–‡i–‡i–‡i–‡i–‡i–‡i–‡i–‡i–‡i–‡i–‡i–‡i–‡i–‡i–-–-¥-¥-¥-´-´-Ã-Ã--Ò--Ò--Ò--Ò--Ò--Ò--Ò--–‡i–‡i–‡i–‡i–‡i–‡i–‡i–‡i–‡i–‡i–‡i–‡i–‡i–‡i–‡i–‡i–‡i–‡i–‡i–‡i–‡i–‡i–‡i–‡i–‡i–‡i–‡i–‡i–‡i–‡i–‡i–‡i–‡i–‡i–‡i–‡i–‡i–‡i–‡i–‡i–‡i–‡i–‡i–‡i–‡i–‡i–‡i–‡i–‡i–‡i–‡i–‡i–‡i–‡i–‡i–‡i–‡i–‡i–‡i–‡i–‡i–‡i–‡i–‡i–‡i–‡i–‡i–‡i–‡i–‡i–‡i–‡i–‡i–‡i–‡i–‡i–‡i–‡i–‡i–‡i–‡i–‡i–‡i–‡i–‡i–‡i–‡i–‡i–‡i–‡i–‡i–‡iÒ--Ò--Ò--Ò--Ò--Ò--–‡i–‡iððáððáððáððáððáððáððáððáððáððá–‡i–‡i–‡i–‡i–‡i–‡i–‡i–‡i–‡i–‡i–‡i–‡i–‡i–‡i–‡i–‡i–‡i–‡i–‡i–‡i–‡i–‡i–‡i–‡i–‡i–‡i–‡i–‡i–‡i–‡i–‡i–‡i–‡i–‡i–‡i–‡i–‡i–‡i–‡i–‡i–‡i–‡i–‡i–‡i–‡i–‡i–‡x–‡x–‡x–‡x–‡x–‡x–‡x––x––x––x––x––x––x––x––x––x––x––x––x––x––x––x––x––x–‡x–‡x–‡x–‡x–‡x–‡x–‡x–‡x–‡i–‡i–‡i–‡i–‡i–‡i–‡i–‡i–‡i–‡i–‡i–‡i–‡i–‡i–‡i–‡i–‡i–‡i–‡i–‡i–‡i–‡i–‡i–‡i–‡i–‡i–‡i–‡i–‡i–‡i–‡i–‡i–‡i–‡i–‡i–‡i–‡i–‡i–‡i–‡i–‡i–‡i–‡i–‡i–‡i–‡i–‡i–‡i–‡i–‡i–‡i–‡i–‡i–‡i–‡i–‡i–‡i–‡i–‡i–‡i–‡i–‡i–‡i–‡i–‡i–‡i–‡i–‡i–‡i–‡i–‡i–‡i–‡i–‡i–‡i–‡i–‡i–‡i–‡i–‡i–‡i–‡i–‡i–‡i–‡i–‡i–‡i–‡i–‡i–‡i–‡i–‡i–‡i–‡i–‡i–‡i–‡i–‡i–‡i–‡i–‡i–‡i–‡i–‡i–‡i–‡i–‡i–‡i–‡i–‡i–‡i–‡i–‡i–‡i–‡i–‡i–-–-¥-¥-¥-´-´-Ã-Ã--Ò--Ò--Ò--Ò--Ò--Ò--Ò--–‡i–‡i–‡i–‡i–‡i–‡i–‡i–‡i–‡i–‡i–‡i–‡i–‡i–‡i–‡i–‡i–‡i–‡i–‡i–‡i–‡i–‡i–‡i–‡i–‡i–‡i–‡i–‡i–‡i–‡i–‡i–‡i–‡i–‡i–‡i–‡i–‡i–‡i–‡i–‡i–‡i–‡i–‡i–‡i–‡i–‡i–‡i–‡i–‡i–‡i–‡i–‡i–‡i–‡i–‡i–‡i–‡i–‡i–‡i–‡i–‡i–‡i–‡i–‡i–‡i–‡i–‡i–‡i–‡i–‡i–‡i–‡i–‡i–‡i–‡i–‡i–‡i–‡i–‡i–‡i–‡i–‡i–‡i–‡i–‡i–‡i–‡i–‡i–‡i–‡i–‡iÒ--Ò--Ò--Ò--Ò--Ò--Ò--–‡i–‡iððáððáððáððáððáððáððáððáððáððáððá–‡i–‡i–‡i–‡i–‡i–‡i–‡i–‡i–‡i–‡i–‡i–‡i–‡i–‡i–‡i–‡i–‡i–‡i–‡i–‡i–‡i–‡i–‡i–‡i–‡i–‡i–‡i–‡i–‡i–‡i–‡i–‡i–‡i–‡i–‡i–‡i–‡i–‡i–‡i–‡i–‡i–‡i–‡i–‡i–‡i–‡i–‡i–‡i–‡i–‡i–‡x–‡x–‡x–‡x–‡x–‡x–‡x–‡x–‡x–¥¥–¥¥–¥¥–¥¥ÿÒ‡ÿÒ‡ÿÒ‡ÿÒ‡ÿÒ‡ÿÒ‡–‡x–‡x–‡x–‡x–‡x–‡i–‡i–‡i–‡i–‡i–‡i–‡i–‡i–‡i–‡i–‡i–‡i–‡i–‡i–‡i–‡i–‡i–‡i–‡i–‡i–‡i–‡i–‡i–‡i–‡i–‡i–‡i–‡i–‡i–‡i–‡i–‡i–‡i–‡i–‡i–‡i–‡i–‡i–‡i–‡i–‡i–‡i–‡i–‡i–‡i–‡i–‡i–‡i–‡i–‡i–‡i–‡i–‡i–‡i–‡i–‡i–‡i–‡i–‡i–‡i–‡i–‡i–‡i–‡i–‡i–‡i–‡i–‡i–‡i–‡i–‡i–‡i–‡i–‡i–‡i–‡i–‡i–‡i–‡i–‡i–‡i–‡i–‡i–‡i–‡i–‡i–‡i–‡i–‡i–‡i–‡i–‡i–‡i–‡i–‡i–‡i–‡i–‡i–‡i–‡i–‡i–‡i–‡i–‡i–‡i–‡i–‡i–‡i–‡i–‡i–‡i–‡i–‡i–‡i–‡i–‡i–‡i–‡i–‡i–-–-¥-¥-¥-´-´-Ã-Ã--Ò--Ò--Ò--Ò--Ò--Ò--Ò--–‡i–‡i–‡i–‡i–‡i–‡i–‡i–‡i–‡i–‡i–‡i–‡i–‡i–‡i–‡i–‡i–‡i–‡i–‡i–‡i–‡i–‡i–‡i–‡i–‡i–‡i–‡i–‡i–‡i–‡i–‡i–‡i–‡i–‡i–‡i–‡i–‡i–‡i–‡i–‡i–‡i–‡i–‡i–‡i–‡i–‡i–‡i–‡i–‡i–‡i–‡i–‡i–‡i–‡i–‡i–‡i–‡i–‡i–‡i–‡i–‡i–‡i–‡i–‡i–‡i–‡i–‡i–‡i–‡i–‡i–‡i–‡i–‡i–‡i–‡i–‡i–‡i–‡i–‡i–‡i–‡i–‡i–‡i–‡i–‡i–‡i–‡i–‡i–‡i–‡i–‡iÒ--Ò--Ò--Ò--Ò--Ò--Ò--–‡i–‡iððáððáððáððáððáððáððáððáððáððáððá–‡i–‡i–‡i–‡i–‡i–‡i–‡i–‡i–‡i–‡i–‡i–‡i–‡i–‡i–‡i–‡i–‡i–‡i–‡i–‡i–‡i–‡i–‡i–‡i–‡i–‡i–‡i–‡i–‡i–‡i–‡i–‡i–‡i–‡i–‡i–‡i–‡i–‡i–‡i–‡i–‡i–‡i–‡i–‡i–‡i–‡iðÒ‡ðÒ‡ðÒ‡ðÒ‡ðÒ‡ðÒ‡ðÒ‡ðÒ‡ðÒ‡ðÒ‡ðÒ‡ðÒ‡ðÒ‡ðÒ‡ðÒ‡ðÒ‡ðÒ‡ðÒ‡ðÒ‡ðÒ‡ðÒ‡ðÒ‡ðÒ‡ðÒ‡ðÒ‡ðÒ‡ðÒ‡–‡i–‡i–‡i–‡i–‡i–‡i–‡i–‡i–‡i–‡i–‡i–‡i–‡i–‡i–‡i–‡i–‡i–‡i–‡i–‡i–‡i–‡i–‡i–‡i–‡i–‡i–‡i–‡i–‡i–‡i–‡i–‡i–‡i–‡i–‡i–‡i–‡i–‡i–‡i–‡i–‡i–‡i–‡i–‡i–‡i–‡i–‡i–‡i–‡i–‡i–‡i–‡i–‡i–‡i–‡i–‡i–‡i–‡i–‡i–‡i–‡i–‡i–‡i–‡i–‡i–‡i–‡i–‡i–‡i–‡i–‡i–‡i–‡i–‡i–‡i–‡i–‡i–‡i–‡i–‡i–‡i–‡i–‡i–‡i–‡i–‡i–‡i–‡i–‡i–‡i–‡i–‡i–‡i–‡i–‡i–‡i–‡i–‡i–‡i–‡i–‡i–‡i–‡i–‡i–‡i–‡i–‡i–‡i–‡i–‡i–‡i–‡i–‡i–‡i–‡i–‡i–‡i–‡i–‡i–‡i–-–-¥-¥-¥-´-´-Ã-Ã--Ò--Ò--Ò--Ò--Ò--Ò--Ò--–‡i–‡i–‡i–‡i–‡i–‡i–‡i–‡i–‡i–‡i–‡i–‡i–‡i–‡i–‡i–‡i–‡i–‡i–‡i–‡i–‡i–‡i–‡i–‡i–‡i–‡i–‡i–‡i–‡i–‡i–‡i–‡i–‡i–‡i–‡i–‡i–‡i–‡i–‡i–‡i–‡i–‡i–‡i–‡i–‡i–‡i–‡i–‡i–‡i–‡i–‡i–‡i–‡i–‡i–‡i–‡i–‡i–‡i–‡i–‡i–‡i–‡i–‡i–‡i–‡i–‡i–‡i–‡i–‡i–‡i–‡i–‡i–‡i–‡i–‡i–‡i–‡i–‡i–‡i–‡i–‡i–‡i–‡i–‡i–‡i–‡i–‡i–‡i–‡i–‡iÒ--Ò--Ò--Ò--Ò--Ò--Ò--Ò--–‡i–‡iððáððáððáððáððáððáððáððáððáððáððáððá–‡i–‡i–‡i–‡i–‡i–‡i–‡i–‡i–‡i–‡i–‡i–‡i–‡i–‡i–‡i–‡i–‡i–‡i–‡i–‡i–‡i–‡i–‡i–‡i–‡i–‡i–‡i–‡i–‡i–‡i–‡i–‡i–‡i–‡i–‡i–‡i–‡i–‡i–‡i–‡i–‡i–‡iðÒ‡ðÒ‡ðÒ‡ðÒ‡ðÒ‡ðÒ‡ðÒ‡ðÒ‡ðÒ‡ðÒ‡ðÒ‡ðÒ‡ðÒ‡ðÒ‡ðÒ‡ðÒ‡ðÒ‡ðÒ‡ðÒ‡ðÒ‡ðÒ‡ðÒ‡ðÒ‡ðÒ‡ðÒ‡ðÒ‡–‡i–‡i–‡i–‡i–‡i–‡i–‡i–‡i–‡i–‡i–‡i–‡i–‡i–‡i–‡i–‡i–‡i–‡i–‡i–‡i–‡i–‡i–‡i–‡i–‡i–‡i–‡i–‡i–‡i–‡i–‡i–‡i–‡i–‡i–‡i–‡i–‡i–‡i–‡i–‡i–‡i–‡i–‡i–‡i–‡i–‡i–‡i–‡i–‡i–‡i–‡i–‡i–‡i–‡i–‡i–‡i–‡i–‡i–‡i–‡i–‡i–‡i–‡i–‡i–‡i–‡i–‡i–‡i–‡i–‡i–‡i–‡i–‡i–‡i–‡i–‡i–‡i–‡i–‡i–‡i–‡i–‡i–‡i–‡i–‡i–‡i–‡i–‡i–‡i–‡i–‡i–‡i–‡i–‡i–‡i–‡i–‡i–‡i–‡i–xi–xi–xi–xi–xi–xi–xi–xi–xi–xi–xi–xi–xi–xi–xi–xi–xi–xi–xi–xi–xi–xi–xi–xi–xi–-–-¥-¥-¥-´-´-Ã-Ã--Ò--Ò--Ò--Ò--Ò--Ò--Ò--–xi–xi–xi–xi–xi–xi–xi–xi–xi–xi–xi–xi–xi–xi–xi–xi–xi–xi–xi–xi–xi–xi–xi–xi–xi–xi–xi–xi–xi–xi–xi–xi–xi–xi–xi–xi–xi–xi–xi–xi–xi–xi–xi–xi–xi–xi–xi–xi–xi–xi–xi–xi–xi–xi–xi–xi–xi–xi–xi–xi–xi–xi–xi–xi–xi–xi–xi–xi–xi–xi–xi–xi–xi–xi–xi–xi–xi–xi–xi–xi–xi–xi–xi–xi–xi–xi–xi–xi–xi–xiÒ--Ò--Ò--Ò--Ò--Ò--Ò--Ò--–‡i–‡iððáððáððáððáððáððáððáððáððáððáððáððá–‡i–‡i–‡i–‡i–‡i–‡i–‡i–‡i–‡i–‡i–‡i–‡i–‡i–‡i–‡i–‡i–‡i–‡i–‡i–‡i–‡i–‡i–‡i–‡i–‡i–‡i–‡i–‡i–‡i–‡i–‡i–‡i–‡i–‡i–‡i–‡i–‡i–‡i–¥¥–¥¥–¥¥–¥¥–¥¥–¥¥–¥¥–¥¥–¥¥–¥¥ðÒ‡ðÒ‡ðÒ‡ðÒ‡ðÒ‡ðÒ‡ðÒ‡ðÒ‡–¥¥–¥¥–¥¥–¥¥–¥¥–‡i–‡i–‡i–‡i–‡i–‡i–‡i–‡i–‡i–‡i–‡i–‡i–‡i–‡i–‡i–‡i–‡i–‡i–‡i–‡i–‡i–‡i–‡i–‡i–‡i–‡i–‡i–‡i–‡i–‡i–‡i–‡i–‡i–‡i–‡i–‡i–‡i–‡i–‡i–‡i–‡i–‡i–‡i–‡i–‡i–‡i–‡i–‡i–‡i–‡i–‡i–‡i–‡i–‡i–‡i–‡i–‡i–‡i–‡i–‡i–xi–xi–xi–xi–xi–xi–xi–xi–xi–xi–xi–xi–xi–xi–xi–xi–xi–xi–xi–xi–xi–xi–xi–xi–xi–xi–xi–xi–xi–xi–xi–xi–xi–xi–xi–xi–xi–xi–xi–xi–xi–xi–xi–xi–xi–xi–xi–xi–xi–xi–xi–xi–xi–xi–xi–xi–xi–xi–xi–xi–xi–xi–xi–xi–xi–xi–xi–xi–xi–xi–xi–-–-¥-¥-¥-´-´-Ã-Ã--Ò--Ò--Ò--Ò--Ò--Ò--Ò--–xi–xi–xi–xi–xi–xi–xi–xi–xi–xi–xi–xi–xi–xi–xi–xi–xi–xi–xi–xi–xi–xi–xi–xi–xi–xi–xi–xi–xi–xi–xi–xi–xi–xi–xi–xi–xi–xi–xi–xi–xi–xi–xi–xi–xi–xi–xi–xi–xi–xi–xi–xi–xi–xi–xi–xi–xi–xi–xi–xi–xi–xi–xi–xi–xi–xi–xi–xi–xi–xi–xi–xi–xi–xi–xi–xi–xi–xi–xi–xi–xi–xi–xi–xi–xi–xi–xi–xi–xiÒ--Ò--Ò--Ò--Ò--Ò--Ò--Ò--Ò--–xi–xiððáððáððáððáððáððáððáððáððáððáððáððáððá–xi–xi–‡i–‡i–‡i–‡i–‡i–‡i–‡i–‡i–‡i–‡i–‡i–‡i–‡i–‡i–‡i–‡i–‡i–‡i–‡i–‡i–‡i–‡i–‡i–‡i–‡i–‡i–‡i–‡i–‡i–‡i–‡i–‡i–‡i–‡i–¥¥–¥¥–¥¥–¥¥–¥¥–¥¥–¥¥–¥¥–¥¥–¥¥–¥¥–¥¥–¥¥–¥¥–¥¥–¥¥–¥¥–¥¥–¥¥–¥¥–¥¥–¥¥–¥¥–¥¥–¥¥–¥¥–‡i–‡i–‡i–‡i–‡i–‡i–‡i–‡i–‡i–‡i–‡i–‡i–‡i–‡i–‡i–‡i–‡i–‡i–‡i–‡i–‡i–‡i–‡i–‡i–‡i–‡i–‡i–‡i–‡i–‡i–‡i–‡i–‡i–‡i–xi–xi–xi–xi–xi–xi–xi–xi–xi–xi–xi–xi–xi–xi–xi–xi–xi–xi–xi–xi–xi–xi–xi–xi–xi–xi–xi–xi–xi–xi–xi–xi–xi–xi–xi–xi–xi–xi–xi–xi–xi–xi–xi–xi–xi–xi–xi–xi–xi–xi–xi–xi–xi–xi–xi–xi–xi–xi–xi–xi–xi–xi–xi–xi–xi–xi–xi–xi–xi–xi–xi–xi–xi–xi–xi–xi–xi–xi–xi–xi–xi–xi–xi–xi–xi–xi–xi–xi–xi–xi–xi–xi–xi–xi–xi¥–¥¥¥¥´¥¥´´´Ã´´ÃÃÃÒÃÃÒÒÒáÒÒááÒðááððáððáððáððáððá–xi–xi–xi–xi–xi–xi–xi–xi–xi–xi–xi–xi–xi–xi–xi–xi–xi–xi–xi–xi–xi–xi–xi–xi–xi–xi–xi–xi–xi–xi–xi–xi–xi–xi–xi–xi–xi–xi–xi–xi–xi–xi–xi–xi–xi–xi–xi–xi–xi–xi–xi–xi–xi–xi–xi–xi–xi–xi–xi–xi–xi–xi–xi–xi–xi–xi–xi–xi–xi–xi–xi–xi–xi–xi–xi–xi–xi–xi–xi–xi–xi–xi–xi–xi–xi–xi–xi–xi–xiÒ--Ò--Ò--Ò--Ò--Ò--Ò--Ò--Ò--–xi–xiððáððáððáððáððáððáððáððáððáððáððáððáððá–xi–xi–xi–xi–xi–xi–xi–xi–xi–xi–xi–xi–xi–xi–xi–xi–xi–xi–xi–‡i–‡i–‡i–‡i–‡i–‡i–‡i–‡i–‡i–‡i–‡i–‡i–‡i–‡i–‡i–‡i–‡i–‡i–‡i–‡i–––––––––––––––––––––––––––––––––––––––––––––––––––––––––––––––––––––––––––––––––––––‡i–‡i–‡i–‡i–‡i–‡i–‡i–‡i–‡i–‡i–‡i–‡i–‡i–‡i–‡i–‡i–‡i–‡i–‡i–xi–xi–xi–xi–xi–xi–xi–xi–xi–xi–xi–xi–xi–xi–xi–xi–xi–xi–xi–xi–xi–xi–xi–xi–xi–xi–xi–xi–xi–xi–xi–xi–xi–xi–xi–xi–xi–xi–xi–xi–xi–xi–xi–xi–xi–xi–xi–xi–xi–xi–xi–xi–xi–xi–xi–xi–xi–xi–xi–xi–xi–xi–xi–xi–xi–xi–xi–xi–xi–xi–xi–xi–xi–xi–xi–xi–xi–xi–xi–xi‡xi‡xi‡xi‡xi‡xi‡xi‡xi‡xi‡xi‡xi‡xi‡xi‡xi‡xi‡xi‡xi‡xi‡xi‡xi‡xi‡xi‡xi‡xi‡xi‡xi¥–¥¥¥¥´¥¥´´´Ã´´ÃÃÃÒÃÃÒÒÒáÒÒááÒðááððáððáððáððáððá‡xi‡xi‡xi‡xi‡xi‡xi‡xi‡xi‡xi‡xi‡xi‡xi‡xi‡xi‡xi‡xi‡xi‡xi‡xi‡xi‡xi‡xi‡xi‡xi‡xi‡xi‡xi‡xi‡xi‡xi‡xi‡xi‡xi‡xi‡xi‡xi‡xi‡xi‡xi‡xi‡xi‡xi‡xi‡xi‡xi‡xi‡xi‡xi‡xi‡xi‡xi‡xi‡xi‡xi‡xi‡xi‡xi‡xi‡xi‡xi‡xi‡xi‡xi‡xi‡xi‡xi‡xi‡xi‡xi‡xi‡xi‡xi‡xi‡xi‡xi‡xi‡xi‡xi‡xi‡xi‡xi‡xi‡xi‡xi‡xi‡xi‡xi‡xiÒ--Ò--Ò--Ò--Ò--Ò--Ò--Ò--Ò--Ò--‡xi‡xiððáððáððáððáððáððáððáððáððáððáððáððáððáððá‡xi‡xi‡xi‡xi‡xi‡xi‡xi‡xi‡xi‡xi‡xi‡xi‡xi–xi–xi–xi–xi–xi–xi–xi–xi–xi–xi–xi–xi–xi–xi–xi–xi–xi–xi–xi–‡i–‡i–‡i–‡i–‡i–‡i–‡i–‡i–‡i–––––––––––––––––––––––––––––––––––––––––––––––––––––––––ðÒ‡ðÒ‡ðÒ‡ðÒ‡ðÒ‡ðÒ‡ðÒ‡ðÒ‡ðÒ‡ðÒ‡–––––––‡i–‡i–‡i–‡i–‡i–‡i–‡i–‡i–‡i–xi–xi–xi–xi–xi–xi–xi–xi–xi–xi–xi–xi–xi–xi–xi–xi–xi–xi–xi‡xi‡xi‡xi‡xi‡xi‡xi‡xi‡xi‡xi‡xi‡xi‡xi‡xi‡xi‡xi‡xi‡xi‡xi‡xi‡xi‡xi‡xi‡xi‡xi‡xi‡xi‡xi‡xi‡xi‡xi‡xi‡xi‡xi‡xi‡xi‡xi‡xi‡xi‡xi‡xi‡xi‡xi‡xi‡xi‡xi‡xi‡xi‡xi‡xi‡xi‡xi‡xi‡xi‡xi‡xi‡xi‡xi‡xi‡xi‡xi‡xi‡xi‡xi‡xi‡xi‡xi‡xi‡xi‡xi‡xi‡xi‡xi‡xi‡xi‡xi‡xi‡xi‡xi‡xi‡xi‡xi‡xi‡xi‡xi‡xi‡xi‡xi‡xi‡xi–––¥–¥¥¥¥´¥¥´´´Ã´´ÃÃÃÒÃÃÒÒÒáÒÒááÒðááððáððáððáððáððáððá‡xi‡xi‡xi‡xi‡xi‡xi‡xi‡xi‡xi‡xi‡xi‡xi‡xi‡xi‡xi‡xi‡xi‡xi‡xi‡xi‡xi‡xi‡xi‡xi‡xi‡xi‡xi‡xi‡xi‡xi‡xi‡xi‡xi‡xi‡xi‡xi‡xi‡xi‡xi‡xi‡xi‡xi‡xi‡xi‡xi‡xi‡xi‡xi‡xi‡xi‡xi‡xi‡xi‡xi‡xi‡xi‡xi‡xi‡xi‡xi‡xi‡xi‡xi‡xi‡xi‡xi‡xi‡xi‡xi‡xi‡xi‡xi‡xi‡xi‡xi‡xi‡xi‡xi‡xi‡xi‡xi‡xi‡xi‡xi‡xi‡xi‡xiÒ--Ò--Ò--Ò--Ò--Ò--Ò--Ò--Ò--Ò--‡xi‡xiððáððáððáððáððáððáððáððáððáððáððáððáððáððá‡xi‡xi‡xi‡xi‡xi‡xi‡xi‡xi‡xi‡xi‡xi‡xi‡xi‡xi‡xi‡xi‡xi‡xi‡xi‡xi‡xi‡xi‡xi‡xi‡xi‡xi‡xi‡xi‡xi‡xi‡xi‡xi‡xi‡xi‡xi‡xi‡xi‡xi‡xi‡xi‡xi‡‡i‡‡iðÒ‡ðÒ‡ðÒ‡ðÒ‡ðÒ‡ðÒ‡ðÒ‡ðÒ‡ðÒ‡ðÒ‡ðÒ‡ðÒ‡ðÒ‡ðÒ‡ðÒ‡ðÒ‡ðÒ‡ðÒ‡ðÒ‡ðÒ‡ðÒ‡ðÒ‡ðÒ‡ðÒ‡ðÒ‡ðÒ‡ðÒ‡‡––‡––‡––‡––‡––‡‡i‡‡i‡xi‡xi‡xi‡xi‡xi‡xi‡xi‡xi‡xi‡xi‡xi‡xi‡xi‡xi‡xi‡xi‡xi‡xi‡xi‡xi‡xi‡xi‡xi‡xi‡xi‡xi‡xi‡xi‡xi‡xi‡xi‡xi‡xi‡xi‡xi‡xi‡xi‡xi‡xi‡xi‡xi‡xi‡xi‡xi‡xi‡xi‡xi‡xi‡xi‡xi‡xi‡xi‡xi‡xi‡xi‡xi‡xi‡xi‡xi‡xi‡xi‡xi‡xi‡xi‡xi‡xi‡xi‡xi‡xi‡xi‡xi‡xi‡xi‡xi‡xi‡xi‡xi‡xi‡xi‡xi‡xi‡xi‡xi‡xi‡xi‡xi‡xi‡xi‡xi‡xi‡xi‡xi‡xi‡xi‡xi‡xi‡xi‡xi‡xi‡xi‡xi‡xi‡xi‡xi‡xi‡xi‡xi‡xi‡xi‡xi‡xi‡xi–––¥–¥¥¥¥´¥¥´´´Ã´´ÃÃÃÒÃÃÒÒÒáÒÒááÒðááððáððáððáððáððáððá‡xi‡xi‡xi‡xi‡xi‡xi‡xi‡xi‡xi‡xi‡xi‡xi‡xi‡xi‡xi‡xi‡xi‡xi‡xi‡xi‡xi‡xi‡xi‡xi‡xi‡xi‡xi‡xi‡xi‡xi‡xi‡xi‡xi‡xi‡xi‡xi‡xi‡xi‡xi‡xi‡xi‡xi‡xi‡xi‡xi‡xi‡xi‡xi‡xi‡xi‡xi‡xi‡xi‡xi‡xi‡xi‡xi‡xi‡xi‡xi‡xi‡xi‡xi‡xi‡xi‡xi‡xi‡xi‡xi‡xi‡xi‡xi‡xi‡xi‡xi‡xi‡xi‡xi‡xi‡xi‡xi‡xi‡xi‡xi‡xi‡xiÒ--Ò--Ò--Ò--Ò--Ò--Ò--Ò--Ò--Ò--Ò--‡xi‡xiððáððáððáððáððáððáððáððáððáððáððáððáððáððáððá‡xi‡xi‡xi‡xi‡xi‡xi‡xi‡xi‡xi‡xi‡xi‡xi‡xi‡xi‡xi‡xi‡xi‡xi‡xi‡xi‡xi‡xi‡xi‡xi‡xi‡xi‡xi‡xi‡xi‡xi‡xi‡xi‡xi‡xi‡xi‡xi‡xi‡xi‡xi‡xi‡––ðÒ‡ðÒ‡ðÒ‡ðÒ‡ðÒ‡ðÒ‡ðÒ‡ðÒ‡ðÒ‡ðÒ‡ðÒ‡ðÒ‡ðÒ‡ðÒ‡ðÒ‡ðÒ‡ðÒ‡ðÒ‡ðÒ‡ðÒ‡ðÒ‡ðÒ‡‡––‡––‡––‡––‡––‡––‡––‡––‡––‡––‡xi‡xi‡xi‡xi‡xi‡xi‡xi‡xi‡xi‡xi‡xi‡xi‡xi‡xi‡xi‡xi‡xi‡xi‡xi‡xi‡xi‡xi‡xi‡xi‡xi‡xi‡xi‡xi‡xi‡xi‡xi‡xi‡xi‡xi‡xi‡xi‡xi‡xi‡xi‡xi‡xi‡xi‡xi‡xi‡xi‡xi‡xi‡xi‡xi‡xi‡xi‡xi‡xi‡xi‡xi‡xi‡xi‡xi‡xi‡xi‡xi‡xi‡xi‡xi‡xi‡xi‡xi‡xi‡xi‡xi‡xi‡xi‡xi‡xi‡xi‡xi‡xi‡xi‡xi‡xi‡xi‡xi‡xi‡xi‡xi‡xi‡xi‡xi‡xi‡xi‡xi‡xi‡xi‡xi‡xi‡xi‡xi‡xi‡xi‡xi‡xi‡xi‡xi‡xi‡xi‡xi‡xi‡xi‡xi‡xi‡xi‡xi‡xi‡xi‡xi–––¥–¥¥¥¥´¥¥´´´Ã´´ÃÃÃÒÃÃÒÒÒáÒÒááÒðááððáððáððáððáððáððá‡xi‡xi‡xi‡xi‡xi‡xi‡xi‡xi‡xi‡xi‡xi‡xi‡xi‡xi‡xi‡xi‡xi‡xi‡xi‡xi‡xi‡xi‡xi‡xi‡xi‡xi‡xi‡xi‡xi‡xi‡xi‡xi‡xi‡xi‡xi‡xi‡xi‡xi‡xi‡xi‡xi‡xi‡xi‡xi‡xi‡xi‡xi‡xi‡xi‡xi‡xi‡xi‡xi‡xi‡xi‡xi‡xi‡xi‡xi‡xi‡xi‡xi‡xi‡xi‡xi‡xi‡xi‡xi‡xi‡xi‡xi‡xi‡xi‡xi‡xi‡xi‡xi‡xi‡xi‡xi‡xi‡xi‡xi‡xi‡xi‡xiÒ--Ò--Ò--Ò--Ò--Ò--Ò--Ò--Ò--Ò--Ò--‡xi‡xiððáððáððáððáððáððáððáððáððáððáððáððáððáððáððá‡xi‡xi‡xi‡xi‡xi‡xi‡xi‡xi‡xi‡xi‡xi‡xi‡xi‡xi‡xi‡xi‡xi‡xi‡xi‡xi‡xi‡xi‡xi‡xi‡xi‡xi‡xi‡xi‡xi‡xi‡xi‡xi‡xi‡xi‡––‡––‡––‡––‡––‡––‡––‡––‡––‡––‡––ðÒ‡ðÒ‡ðÒ‡ðÒ‡ðÒ‡ðÒ‡ðÒ‡‡––‡––‡––‡––‡––‡––‡––‡––‡––‡––‡––‡––‡––‡––‡––‡––‡––‡xi‡xi‡xi‡xi‡xi‡xi‡xi‡xi‡xi‡xi‡xi‡xi‡xi‡xi‡xi‡xi‡xi‡xi‡xi‡xi‡xi‡xi‡xi‡xi‡xi‡xi‡xi‡xi‡xi‡xi‡xi‡xi‡xi‡xi‡xi‡xi‡xi‡xi‡xi‡xi‡xi‡xi‡xi‡xi‡xi‡xi‡xi‡xi‡xi‡xi‡xi‡xi‡xi‡xi‡xi‡xi‡xi‡xi‡xi‡xi‡xi‡xi‡xi‡xi‡xi‡xi‡xi‡xi‡xi‡xi‡xi‡xi‡xi‡xi‡xi‡xi‡xi‡xi‡xi‡xi‡xi‡xi‡xi‡xi‡xi‡xi‡xi‡xi‡xi‡xi‡xi‡xi‡xi‡xi‡xi‡ii‡ii‡ii‡ii‡ii‡ii‡ii‡ii‡ii‡ii‡ii‡ii‡ii‡ii‡ii‡ii‡ii‡ii‡ii‡ii‡ii‡ii‡ii‡ii–––¥–¥¥¥¥´¥¥´´´Ã´´ÃÃÃÒÃÃÒÒÒáÒÒááÒðááððáððáððáððáððáððá‡ii‡ii‡ii‡ii‡ii‡ii‡ii‡ii‡ii‡ii‡ii‡ii‡ii‡ii‡ii‡ii‡ii‡ii‡ii‡ii‡ii‡ii‡ii‡ii‡ii‡ii‡ii‡ii‡ii‡ii‡ii‡ii‡ii‡ii‡ii‡ii‡ii‡ii‡ii‡ii‡ii‡ii‡ii‡ii‡ii‡ii‡ii‡ii‡ii‡ii‡ii‡ii‡ii‡ii‡ii‡ii‡ii‡ii‡ii‡ii‡ii‡ii‡ii‡ii‡ii‡ii‡ii‡ii‡ii‡ii‡ii‡ii‡ii‡ii‡ii‡ii‡ii‡ii‡xi‡xi‡xi‡xi‡xi‡xi‡xiÒ--Ò--Ò--Ò--Ò--Ò--Ò--Ò--Ò--Ò--Ò--Ò--‡xi‡xiððáððáððáððáððáððáððáððáððáððáððáððáððáððáððáððá‡xi‡xi‡xi‡xi‡xi‡xi‡xi‡xi‡xi‡xi‡xi‡xi‡xi‡xi‡xi‡xi‡xi‡xi‡xi‡xi‡xi‡xi‡xi‡xi‡xi‡xi‡xi‡xi‡––‡––‡––‡––‡––‡––‡––‡––‡––‡––‡––‡––‡––‡––‡––‡––‡––‡––‡––‡––‡––‡––‡––‡––‡––‡––‡––‡––‡––‡––‡––‡––‡––‡––‡––‡––‡xi‡xi‡xi‡xi‡xi‡xi‡xi‡xi‡xi‡xi‡xi‡xi‡xi‡xi‡xi‡xi‡xi‡xi‡xi‡xi‡xi‡xi‡xi‡xi‡xi‡xi‡xi‡xi‡xi‡xi‡xi‡xi‡xi‡xi‡xi‡xi‡xi‡xi‡xi‡xi‡xi‡xi‡xi‡xi‡xi‡xi‡xi‡xi‡xi‡xi‡xi‡xi‡xi‡xi‡xi‡xi‡xi‡xi‡xi‡xi‡xi‡xi‡xi‡xi‡xi‡xi‡ii‡ii‡ii‡ii‡ii‡ii‡ii‡ii‡ii‡ii‡ii‡ii‡ii‡ii‡ii‡ii‡ii‡ii‡ii‡ii‡ii‡ii‡ii‡ii‡ii‡ii‡ii‡ii‡ii‡ii‡ii‡ii‡ii‡iZ‡iZ‡iZ‡iZ‡iZ‡iZ‡iZ‡iZ‡iZ‡iZ‡iZ‡iZ‡iZ‡iZ‡iZ‡iZ‡iZ‡iZ‡iZ‡iZ‡iZ‡iZ‡iZ‡iZ–––¥–¥¥¥¥´¥¥´´´Ã´´ÃÃÃÒÃÃÒÒÒáÒÒááÒðááððáððáððáððáððáððá‡iZ‡iZ‡iZ‡iZ‡iZ‡iZ‡iZ‡iZ‡iZ‡iZ‡iZ‡iZ‡iZ‡iZ‡iZ‡iZ‡iZ‡iZ‡iZ‡iZ‡iZ‡iZ‡iZ‡iZ‡iZ‡iZ‡iZ‡iZ‡iZ‡iZ‡iZ‡iZ‡iZ‡iZ‡iZ‡iZ‡iZ‡iZ‡iZ‡iZ‡iZ‡iZ‡iZ‡iZ‡iZ‡iZ‡iZ‡iZ‡iZ‡iZ‡iZ‡ii‡ii‡ii‡ii‡ii‡ii‡ii‡ii‡ii‡ii‡ii‡ii‡ii‡ii‡ii‡ii‡ii‡ii‡ii‡ii‡ii‡ii‡ii‡ii‡ii‡ii‡ii‡ii‡ii‡ii‡ii‡ii‡ii‡iiÒ--Ò--Ò--Ò--Ò--Ò--Ò--Ò--Ò--Ò--Ò--Ò--‡ii‡iiððáððáððáððáððáððáððáððáððáððáððáððáððáððáððáððá‡xi‡xi‡xi‡xi‡xi‡xi‡xi‡xi‡xi‡xi‡xi‡xi‡xi‡xi‡xi‡xi‡xi‡xi‡xi‡xi‡xi‡xi‡xi‡xi‡xi‡xi‡xi‡––‡––‡––‡––‡––‡––‡––‡––‡––‡––‡––‡––‡––‡––‡––‡––‡––‡––‡––‡––‡––‡––‡––‡––‡––‡––‡––‡––‡––‡––‡––‡––‡––‡––‡––‡––‡––‡xi‡xi‡xi‡xi‡xi‡xi‡xi‡xi‡xi‡xi‡xi‡xi‡xi‡xi‡xi‡xi‡xi‡xi‡xi‡xi‡xi‡xi‡xi‡xi‡xi‡xi‡xi‡xi‡xi‡xi‡xi‡xi‡xi‡xi‡xi‡xi‡xi‡xi‡xi‡ii‡ii‡ii‡ii‡ii‡ii‡ii‡ii‡ii‡ii‡ii‡ii‡ii‡ii‡ii‡ii‡ii‡ii‡ii‡ii‡ii‡ii‡ii‡ii‡ii‡ii‡ii‡ii‡ii‡ii‡ii‡ii‡ii‡ii‡ii‡ii‡ii‡ii‡ii‡ii‡ii‡ii‡ii‡ii‡ii‡ii‡ii‡ii‡ii‡ii‡ii‡iZ‡iZ‡iZ‡iZ‡iZ‡iZ‡iZ‡iZ‡iZ‡iZ‡iZ‡iZ‡iZ‡iZ‡iZ‡iZ‡iZ‡iZ‡iZ‡iZ‡iZ‡iZ‡iZ‡iZ‡iZ‡iZ‡iZ‡iZ‡iZ‡iZ‡iZ‡iZ‡iZ–––¥–¥¥¥¥´¥¥´´´Ã´´ÃÃÃÒÃÃÒÒÒáÒÒááÒðááððáððáððáððáððáððá‡iZ‡iZ‡iZ‡iZ‡iZ‡iZ‡iZ‡iZ‡iZ‡iZ‡iZ‡iZ‡iZ‡iZ‡iZ‡iZ‡iZ‡iZ‡iZ‡iZ‡iZ‡iZ‡iZ‡iZ‡iZ‡iZ‡iZ‡iZ‡iZ‡iZ‡iZ‡iZ‡iZ‡iZ‡iZ‡iZ‡iZ‡iZ‡iZ‡iZ‡iZ‡iZ‡iZ‡iZ‡iZ‡iZ‡iZ‡iZ‡iZ‡iZ‡iZ‡iZ‡iZ‡iZ‡iZ‡iZ‡iZ‡iZ‡iZ‡iZ‡iZ‡iZ‡iZ‡iZ‡iZ‡iZ‡iZ‡iZ‡iZ‡iZ‡iZ‡iZ‡iZ‡iZ‡iZ‡iZ‡iZ‡ii‡ii‡ii‡ii‡ii‡ii‡iiÒ--Ò--Ò--Ò--Ò--Ò--Ò--Ò--Ò--Ò--Ò--Ò--Ò--‡ii‡iiððáððáððáððáððáððáððáððáððáððáððáððáððáððáððáððáððá‡ii‡ii‡xi‡xi‡xi‡xi‡xi‡xi‡xi‡xi‡xi‡xi‡xi‡xi‡xi‡xi‡xi‡xi‡xi‡xi‡xi‡xi‡xi‡xi‡xi‡xi‡xi‡xi‡––‡––‡––‡––‡––‡––‡––‡––‡––‡––‡––‡––‡––‡––‡––‡––‡––‡––‡––‡––‡––‡––‡––‡––‡––‡––‡––‡––‡––áÒ‡áÒ‡áÒ‡áÒ‡áÒ‡áÒ‡áÒ‡áÒ‡áÒ‡áÃ‡áÃ‡áÃ‡áÃ‡‡xi‡xi‡xi‡xi‡xi‡xi‡xi‡xi‡xi‡xi‡xi‡xi‡xi‡xi‡xi‡xi‡xi‡xi‡xi‡xi‡xi‡xi‡ii‡ii‡ii‡ii‡ii‡ii‡ii‡ii‡ii‡ii‡ii‡ii‡ii‡ii‡ii‡ii‡ii‡ii‡ii‡ii‡ii‡ii‡ii‡ii‡ii‡ii‡ii‡ii‡ii‡ii‡ii‡ii‡ii‡ii‡ii‡ii‡ii‡ii‡ii‡ii‡ii‡iZ‡iZ‡iZ‡iZ‡iZ‡iZ‡iZ‡iZ‡iZ‡iZ‡iZ‡iZ‡iZ‡iZ‡iZ‡iZ‡iZ‡iZ‡iZ‡iZ‡iZ‡iZ‡iZ‡iZ‡iZ‡iZ‡iZ‡iZ‡iZ<x<‡iZ‡iZ‡iZ‡iZ‡iZ‡iZ‡iZ‡iZ‡iZ‡iZ‡iZ‡iZ‡iZ‡iZ‡iZ‡iZ‡iZ‡iZ‡iZ‡iZ‡iZ‡iZ‡iZ–––¥–¥¥¥¥´¥¥´´´Ã´´ÃÃÃÒÃÃÒÒÒáÒÒááÒðááððáððáððáððáððáððá‡iZ‡iZ‡iZ‡iZ‡iZ‡iZ‡iZ‡iZ‡iZ‡iZ‡iZ‡iZ‡iZ‡iZ‡iZ‡iZ‡iZ‡iZ‡iZ‡iZ‡iZ‡iZ‡iZ‡iZ‡iZ‡iZ‡iZ‡iZ‡iZ‡iZ‡iZ‡iZ‡iZ‡iZ‡iZ‡iZ‡iZ‡iZ‡iZ‡iZ‡iZ‡iZ‡iZ‡iZ‡iZ‡iZ‡iZ‡iZ‡iZ‡iZ‡iZ‡iZ‡iZ‡iZ‡iZ‡iZ‡iZ‡iZ‡iZ‡iZ‡iZ‡iZ‡iZ‡iZ‡iZ‡iZ‡iZ‡iZ‡iZ‡iZ‡iZ‡iZ‡iZ‡iZ‡iZ‡iZ‡iZ‡iZ‡iZ‡iZ‡iZ‡iZ‡iZ‡iZÒ--Ò--Ò--Ò--Ò--Ò--Ò--Ò--Ò--Ò--Ò--Ò--Ò--‡ii‡iiððáððáððáððáððáððáððáððáððáððáððáððáððáððáððáððáððá‡ii‡ii‡ii‡ii‡ii‡ii‡ii‡ii‡ii‡ii‡ii‡ii‡ii‡ii‡ii‡ii‡xi‡xi‡xi‡xi‡xi‡xi‡xi‡xi‡xi‡xi‡xi‡xi‡xi‡xi‡xi‡xi‡xi‡––‡––‡––‡––‡––‡––áÒ‡áÒ‡áÒ‡áÒ‡áÒ‡áÒ‡áÒ‡áÒ‡áÒ‡áÒ‡áÒ‡áÒ‡áÒ‡áÒ‡áÒ‡áÒ‡áÒ‡áÒ‡áÒ‡áÒ‡áÒ‡áÒ‡áÒ‡áÒ‡áÒ‡áÒ‡áÒ‡‡––‡––‡––‡––‡––‡xi‡xi‡xi‡xi‡xi‡xi‡xi‡xi‡xi‡xi‡xi‡xi‡xi‡xi‡xi‡xi‡xi‡ii‡ii‡ii‡ii‡ii‡ii‡ii‡ii‡ii‡ii‡ii‡ii‡ii‡ii‡ii‡ii‡ii‡ii‡ii‡ii‡ii‡ii‡ii‡ii‡ii‡ii‡ii‡ii‡ii‡ii‡ii‡ii‡ii‡ii‡ii‡ii‡ii‡ii‡iZ‡iZ‡iZ‡iZ‡iZ‡iZ‡iZ‡iZ‡iZ‡iZ‡iZ‡iZ‡iZ‡iZ‡iZ‡iZ‡iZ‡iZ‡iZ‡iZ‡iZ‡iZ‡iZ‡iZ‡iZ‡iZ‡iZ‡iZ‡iZ‡iZ‡iZ‡iZ‡iZ‡iZ‡iZ‡iZ<x<<x<xiZxiZxiZxiZxiZxiZxiZxiZxiZxiZxiZxiZxiZxiZxiZxiZxiZxiZxiZxiZxiZxiZ–––¥–¥¥¥¥´¥¥´´´Ã´´ÃÃÃÒÃÃÒÒÒáÒÒááÒðááððáððáððáððáððáððáxiZxiZxiZxiZxiZxiZxiZxiZxiZxiZxiZxiZxiZxiZxiZxiZxiZxiZxiZxiZxiZxiZxiZxiZxiZxiZxiZxiZxiZxiZxiZxiZxiZxiZxiZxiZxiZxiZxiZxiZxiZxiZxiZxiZxiZxiZxiZxiZxiZxiZxiZxiZxiZxiZxiZxiZxiZxiZxiZxiZxiZxiZxiZxiZxiZxiZxiZxiZxiZxiZxiZxiZxiZxiZxiZxiZxiZxiZxiZxiZxiZxiZxiZÒ--Ò--Ò--Ò--Ò--Ò--Ò--Ò--Ò--Ò--Ò--Ò--Ò--Ò--xiZxiZððáððáððáððáððáððáððáððáððáððáððáððáððáððáððáððáððáððáxiixiixiixiixiixiixiixiixiixiixiixiixiixiixiixiixiixiixiixiixiixiixiixiixiixxixxixxixxixxixxixxixxixxixxix‡–x‡–x‡–x‡–áÒ‡áÒ‡áÒ‡áÒ‡áÒ‡áÒ‡áÒ‡áÒ‡áÒ‡áÒ‡áÒ‡áÒ‡áÒ‡áÒ‡áÒ‡áÒ‡áÒ‡áÒ‡áÒ‡áÒ‡x‡–x‡–x‡–x‡–x‡–x‡–x‡–x‡–x‡–x‡–x‡–x‡–x‡–x‡–x‡–xxixxixxixxixxixxixxixxixxixxixiixiixiixiixiixiixiixiixiixiixiixiixiixiixiixiixiixiixiixiixiixiixiixiixiixiixiixiixiixiixiixiixiixiixiixiixiZxiZxiZxiZxiZxiZxiZxiZxiZxiZxiZxiZxiZxiZxiZxiZxiZxiZxiZxiZxiZxiZxiZxiZxiZxiZxiZxiZxiZxiZxiZxiZxiZxiZxiZxiZxiZxiZxiZxiZxiZ<x<<x<<x<xiZxiZxiZxiZxiZxiZxiZxiZxiZxiZxiZxiZxiZxiZxiZxiZxiZxiZxiZxiZxiZ–––¥–¥¥¥¥´¥¥´´´Ã´´ÃÃÃÒÃÃÒÒÒáÒÒááÒðááððáððáððáððáððáððáxiZxiZxiZxiZxiZxiZxiZxiZxiZxiZxiZxiZxiZxiZxiZxiZxiZxiZxiZxiZxiZxiZxiZxiZxiZxiZxiZxiZxiZxiZxiZxiZxiZxiZxiZxiZxiZxiZxiZxiZxiZxiZxiZxiZxiZxiZxiZxiZxiZxiZxiZxiZxiZxiZxiZxiZxiZxiZxiZxiZxiZxiZxiZxiZxiZxiZxiZxiZxiZxiZxiZxiZxiZxiZxiZxiZxiZxiZxiZxiZxiZxiZxiZÒ--Ò--Ò--Ò--Ò--Ò--Ò--Ò--Ò--Ò--Ò--Ò--Ò--Ò--xiZxiZððáððáððáððáððáððáððáððáððáððáððáððáððáððáððáððáððáððáxiixiixiixiixiixiixiixiixiixiixiixiixiixiixiixiixiixiixiixiixiixiixiixiixiixiixiixiixiixiixiixxixxixxixxix‡–x‡–x‡–x‡–x‡–áÃ‡áÃ‡áÃ‡áÃ‡áÃ‡áÃ‡áÃ‡áÃ‡áÃ‡x‡–x‡–x‡–x‡–x‡–x‡–x‡–x‡–x‡–x‡–x‡–x‡–x‡–x‡–x‡–x‡–x‡–x‡–x‡–x‡–x‡–x‡–x‡–x‡–x‡–xxixxixxixxixiixiixiixiixiixiixiixiixiixiixiixiixiixiixiixiixiixiixiixiixiixiixiixiixiixiixiixiixiixiixiixiixiixiixiixiixiZxiZxiZxiZxiZxiZxiZxiZxiZxiZxiZxiZxiZxiZxiZxiZxiZxiZxiZxiZxiZxiZxiZxiZxiZxiZxiZxiZxiZxiZxiZxiZxiZxiZxiZxiZxiZxiZxiZxiZxiZxiZxiZxiZxiZxiZxiZ<x<<x<<x<<x<xiZxiZxiZxiZxiZxiZxiZxiZxiZxiZxiZxiZxiZxiZxiZxiZxiZxiZxiZxiZ–––¥–¥¥¥¥´¥¥´´´Ã´´ÃÃÃÒÃÃÒÒÒáÒÒááÒðááððáððáððáððáððáððáxiZxiZxiZxiZxiZxiZxiZxiZxiZxiZxiZxiZxiZxiZxiZxiZxiZxiZxiZxiZxiZxiZxiZxiZxiZxiZxiZxiZxiZxiZxiZxiZxiZxiZxiZxiZxiZxiZxiZxiZxiZxiZxiZxiZxiZxiZxiZxiZxiZxiZxiZxiZxiZxiZxiZxiZxiZxiZxiZxiZxiZxiZxiZxiZxiZxiZxiZxiZxiZxiZxiZxiZxiZxiZxiZxiZxiZxiZxiZxiZxiZxiZÒ--Ò--Ò--Ò--Ò--Ò--Ò--Ò--Ò--Ò--Ò--Ò--Ò--Ò--Ò--xiZxiZððáððáððáððáððáððáððáððáððáððáððáððáððáððáððáððáððáððáððáxiixiixiixiixiixiixiixiixiixiixiixiixiixiixiixiixiixiixiixiixiixiixiixiixiixiixiixiixiixiix‡–x‡–x‡–x‡–x‡–x‡–x‡–x‡–x‡–x‡–x‡–x‡–x‡–x‡–x‡–x‡–x‡–x‡–x‡–x‡–x‡–x‡–x‡–x‡–x‡–x‡–x‡–x‡–x‡–x‡–x‡–x‡–x‡–x‡–x‡–x‡–x‡–x‡–x‡–x‡–xiixiixiixiixiixiixiixiixiixiixiixiixiixiixiixiixiixiixiixiixiixiixiixiixiixiixiixiixiixiixiixiixiixiixiZxiZxiZxiZxiZxiZxiZxiZxiZxiZxiZxiZxiZxiZxiZxiZxiZxiZxiZxiZxiZxiZxiZxiZxiZxiZxiZxiZxiZxiZxiZxiZxiZxiZxiZxiZxiZxiZxiZxiZxiZxiZxiZxiZxiZxiZxiZxiZxiZxiZxiZxiZxiZxiZxiZxiZ-x<-x<-x<-x<-x<-x<xiZxiZxiZxiZxiZxiZxiZxiZxiZxiZxiZxiZxiZxiZxiZxiZxiZxiZ–––¥–¥¥¥¥´¥¥´´´Ã´´ÃÃÃÒÃÃÒÒÒáÒÒááÒðááððáððáððáððáððáððáxiZxiZxiZxiZxiZxiZxiZxiZxiZxiZxiZxiZxiZxiZxiZxiZxiZxiZxiZxiZxiZxiZxiZxiZxiZxiZxiZxiZxiZxiZxiZxiZxiZxiZxiZxiZxiZxiZxiZxiZxiZxiZxiZxiZxiZxiZxiZxiZxiZxiZxiZxiZxiZxiZxiZxiZxiZxiZxiZxiZxiZxiZxiZxiZxiZxiZxiZxiZxiZxiZxiZxiZxiZxiZxiZxiZxiZxiZxiZxiZxiZxiZÒ--Ò--Ò--Ò--Ò--Ò--Ò--Ò--Ò--Ò--Ò--Ò--Ò--Ò--Ò--xiZxiZððáððáððáððáððáððáððáððáððáððáððáððáððáððáððáððáððáððáððáxiixiixiixiixiixiixiixiixiixiixiixiixiixiixiixiixiixiixiixiixiixiixiixiixiix‡–x‡–x‡–x‡–x‡–x‡–x‡–x‡–x‡–x‡–x‡–x‡–x‡–x‡–x‡–x‡–x‡–x‡–x‡–x‡–x‡–x‡–x‡–x‡–x‡–x‡–x‡–x‡–x‡–x‡–x‡–x‡–x‡–x‡–x‡–x‡–x‡–x‡–x‡–x‡–xiixiixiixiixiixiixiixiixiixiixiixiixiixiixiixiixiixiixiixiixiixiixiixiixiixiixiixiixiixiixiZxiZxiZxiZxiZxiZxiZxiZxiZxiZxiZxiZxiZxiZxiZxiZxiZxiZxiZxiZxiZxiZxiZxiZxiZxiZxiZxiZxiZxiZxiZxiZxiZxiZxiZxiZxiZxiZxiZxiZxiZxiZxiZxiZxiZxiZxiZxiZxiZxiZxiZxiZxiZxiZxiZxiZxiZxiZxiZxiZxiZxiZxiZxiZxiZ-x<-x<-x<-x<-x<-x<-x<xZZxZZxZZxZZxZZxZZxZZxZZxZZxZZxZZxZZxZZxZZxZZxZZxZZ‡-–-–-¥-¥-¥-´-´-Ã-Ã--Ò--Ò--Ò--Ò--Ò--Ò--Ò--Ò--xZZxZZxZZxZZxZZxZZxZZxZZxZZxZZxZZxZZxZZxZZxZZxZZxZZxZZxZZxZZxZZxZZxZZxZZxZZxZZxZZxZZxZZxZZxZZxZZxZZxZZxZZxZZxZZxZZxZZxZZxZZxZZxZZxZZxZZxZZxZZxZZxZZxZZxZZxZZxZZxZZxZZxZZxZZxZZxZZxZZxZZxZZxZZxZZxZZxZZxZZxZZxZZxZZxiZxiZxiZxiZxiZxiZxiZxiZxiZxiZxiZÒ--Ò--Ò--Ò--Ò--Ò--Ò--Ò--Ò--Ò--Ò--Ò--Ò--Ò--Ò--Ò--xiZxiZððáððáððáððáððáððáððáððáððáððáððáððáððáððáððáððáððáððáððáððáxiixiixiixiixiixiixiixiixiixiixiixiixiixiixiixiixiixiixiixiixiix‡–x‡–x‡–x‡–x‡–x‡–x‡–x‡–x‡–x‡–x‡–x‡–x‡–x‡–x‡–x‡–x‡–x‡–x‡–x‡–x‡–x‡–x‡–x‡–x‡–x‡–x‡–x‡–x‡–x‡–x‡–x‡–x‡–áÃ‡áÃ‡áÃ‡áÃ‡áÃ‡áÃ‡áÃ‡áÃ‡áÃ‡áÃ‡áÃ‡áÃ‡áÃ‡xiixiixiixiixiixiixiixiixiixiixiixiixiixiixiixiixiixiixiixiixiixiZxiZxiZxiZxiZxiZxiZxiZxiZxiZxiZxiZxiZxiZxiZxiZxiZxiZxiZxiZxiZxiZxiZxiZxiZxiZxiZxiZxiZxiZxiZxiZxiZxiZxiZxiZxiZxiZxiZxiZxiZxiZxiZxZZxZZxZZxZZxZZxZZxZZxZZxZZxZZxZZxZZxZZxZZxZZxZZxZZxZZxZZxZZxZZxZZxZZxZZxZZxZZxZZxZZ-x<-x<-x<-x<-x<-x<-x<-x<xZZxZZxZZxZZxZZxZZxZZxZZxZZxZZxZZxZZxZZxZZxZZxZZ‡-–-–-¥-¥-¥-´-´-Ã-Ã--Ò--Ò--Ò--Ò--Ò--Ò--Ò--Ò--xZZxZZxZZxZZxZZxZZxZZxZZxZZxZZxZZxZZxZZxZZxZZxZZxZZxZZxZZxZZxZZxZZxZZxZZxZZxZZxZZxZZxZZxZZxZZxZZxZZxZZxZZxZZxZZxZZxZZxZZxZZxZZxZZxZZxZZxZZxZZxZZxZZxZZxZZxZZxZZxZZxZZxZZxZZxZZxZZxZZxZZxZZxZZxZZxZZxZZxZZxZZxZZxZZxZZxZZxZZxZZxZZxZZxZZxZZxZZxZZxZZxZZxZZxZZxZZxZZxZZxZZxZZxZZxZZxZZxZZxZZxZZxZZxiZxiZxiZxiZxiZxiZxiZxiZxiZxiZxiZxiZxiZxiZxiZxiZxiZxiZxiZxiZxiZxiZxiixiixiixiixiixiixiixiixiixiixiixiixiixiixiixiixiixiixiixiixiixiixiix‡–x‡–x‡–x‡–x‡–x‡–x‡–x‡–x‡–x‡–x‡–x‡–x‡–x‡–áÃ‡áÃ‡áÃ‡áÃ‡áÃ‡áÃ‡áÃ‡áÃ‡áÃ‡áÃ‡áÃ‡áÃ‡áÃ‡áÃ‡áÃ‡áÃ‡áÃ‡áÃ‡áÃ‡áÃ‡áÃ‡áÃ‡áÃ‡áÃ‡áÃ‡x‡–xiixiixiixiixiixiixiixiixiixiixiixiixiixiixiixiixiixiixiixiixiixiixiixiixiZxiZxiZxiZxiZxiZxiZxiZxiZxiZxiZxiZxiZxiZxiZxiZxiZxiZxiZxiZxiZxiZxZZxZZxZZxZZxZZxZZxZZxZZxZZxZZxZZxZZxZZxZZxZZxZZxZZxZZxZZxZZxZZxZZxZZxZZxZZxZZxZZxZZxZZxZZxZZxZZxZZxZZxZZxZZxZZxZZxZZxZZxZZxZZxZZxZZxZZxZZxZZxZZxZZxZZxZZ-i<-i<-i<-i<-i<-i<-i<-i<-i<-i<xZZxZZxZZxZZxZZxZZxZZxZZxZZxZZxZZxZZxZZxZZ‡-–-–-¥-¥-¥-´-´-Ã-Ã--Ò--Ò--Ò--Ò--Ò--Ò--Ò--Ò--xZZxZZxZZxZZxZZxZZxZZxZZxZZxZZxZZxZZxZZxZZxZZxZZxZZxZZxZZxZZxZZxZZxZZxZZxZZxZZxZZxZZxZZxZZxZZxZZxZZxZZxZZxZZxZZxZZxZZxZZxZZxZZxZZxZZxZZxZZxZZxZZxZZxZZxZZxZZxZZxZZxZZxZZxZZxZZxZZxZZxZZxZZxZZxZZxZZxZZxZZxZZxZZxZZxZZxZZxZZxZZxZZxZZxZZxZZxZZxZZxZZxZZxZZxZZxZZxZZxZZxZZxZZxZZxZZxZZxZZxZZxZZxZZxZZxZZxZZxZZxZZxZZxZZxZZxZZxZZxZZxZZxZZxZZxZZxZZxZZxZZxiZxiZxiZxiZxiZxiZxiZxiZxiZxiZxiZxiixiixiixiixiixiixiixiixiixiixiixiixiixiixiixiixiixiixiixiixiix‡–x‡–x‡–x‡–x‡–x‡–x‡–x‡–x‡–x‡–ÒÃ‡ÒÃ‡ÒÃ‡ÒÃ‡ÒÃ‡ÒÃ‡ÒÃ‡ÒÃ‡ÒÃ‡ÒÃ‡ÒÃ‡ÒÃ‡ÒÃ‡ÒÃ‡ÒÃ‡ÒÃ‡ÒÃ‡ÒÃ‡ÒÃ‡ÒÃ‡x‡–x‡–x‡–x‡–x‡–x‡–x‡–x‡–x‡–x‡–xiixiixiixiixiixiixiixiixiixiixiixiixiixiixiixiixiixiixiixiixiixiZxiZxiZxiZxiZxiZxiZxiZxiZxiZxiZxZZxZZxZZxZZxZZxZZxZZxZZxZZxZZxZZxZZxZZxZZxZZxZZxZZxZZxZZxZZxZZxZZxZZxZZxZZxZZxZZxZZxZZxZZxZZxZZxZZxZZxZZxZZxZZxZZxZZxZZxZZxZZxZZxZZxZZxZZxZZxZZxZZxZZxZZxZZxZZxZZxZZxZZxZZxZZxZZxZZ-i<-i<-i<-i<-i<-i<-i<-i<-i<-i<-i<-i<iZZiZZiZZiZZiZZiZZiZZiZZiZZiZZiZZiZZ‡-–-–-¥-¥-¥-´-´-Ã-Ã--Ò--Ò--Ò--Ò--Ò--Ò--Ò--Ò--iZZiZZiZZiZZiZZiZZiZZiZZiZZiZZiZZiZZiZZiZZiZZiZZiZZiZZiZZiZZiZZiZZiZZiZZiZZiZZiZZiZZiZZiZZiZZiZZiZZiZZiZZiZZiZZiZZiZZiZZiZZiZZiZZiZZiZZiZZiZZiZZiZZiZZiZZiZZiZZiZZiZZiZZiZZiZZiZZiZZiZZiZZiZZiZZiZZiZZiZZiZZiZZiZZiZZiZZiZZiZZiZZiZZiZZ------------------------------------------iZZiZZiZZiZZiZZiZZiZZiZZiZZiiZiiZiiiiiiiiiiiiiiiiiiiiiiiiiiiiiiiiiiiiiiiiiiiiiiiiiiiiiiiiiiiiiiix‡–x‡–ÒÃ‡ÒÃ‡ÒÃ‡ÒÃ‡ÒÃ‡ÒÃ‡ÒÃ‡ÒÃ‡ÒÃ‡ÒÃ‡ÒÃ‡ÒÃ‡ÒÃ‡x‡–x‡–x‡–x‡–x‡–x‡–x‡–x‡–x‡–x‡–x‡–x‡–x‡–x‡–x‡–x‡–x‡–x‡–x‡–x‡–x‡–x‡–x‡–x‡–iiiiiiiiiiiiiiiiiiiiiiiiiiiiiiiiiiiiiiiiiiiiiiiiiiiiiiiiiiiiiiiiiZiiZiZZiZZiZZiZZiZZiZZiZZiZZiZZiZZiZZiZZiZZiZZiZZiZZiZZiZZiZZiZZiZZiZZiZZiZZiZZiZZiZZiZZiZZiZZiZZiZZiZZiZZiZZiZZiZZiZZiZZiZZiZZiZZiZZiZZiZZiZZiZZiZZiZZiZZiZZiZZiZZiZZiZZiZZiZZiZZiZZiZZiZZiZZiZZiZZiZZ-i<-i<-i<-i<-i<-i<-i<-i<-i<-i<-i<-i<-i<iZZiZZiZZiZZiZZiZZiZZiZZiZZiZZiZZ‡-–-–-¥-¥-¥-´-´-Ã-Ã--Ò--Ò--Ò--Ò--Ò--Ò--Ò--Ò--iZZiZZiZZiZZiZZiZZiZZiZZiZZiZZiZZiZZiZZiZZiZZiZZiZZiZZiZZiZZiZZiZZiZZiZZiZZiZZiZZiZZiZZiZZiZZiZZiZZiZZiZZiZZiZZiZZiZZiZZiZZiZZiZZiZZiZZiZZiZZiZZiZZiZZiZZiZZiZZiZZiZZiZZiZZiZZiZZiZZiZZiZZiZZiZZiZZiZZiZZiZZiZZiZZiZZiZZiZZiZZiZZiZZiZZiZZ----------------------------------------iZZiZZiZZiZZiZZiZZiZZiZZiZZiZZiZZiZiiZiiZiiZiiZiiZiiZiiZiiiiiiiiiiiiiiiiiiiiiiiiiiiiÒ´‡Ò´‡iiiiiiiiiiiii‡‡i‡‡i‡‡i‡‡i‡‡i‡‡i‡‡i‡‡i‡‡i‡‡i‡‡i‡‡i‡‡i‡‡i‡‡i‡‡i‡‡i‡‡i‡‡i‡‡i‡‡i‡‡i‡‡i‡‡i‡‡i‡‡i‡‡i‡‡i‡‡i‡‡i‡‡i‡‡i‡‡i‡‡i‡‡i‡‡i‡‡i‡‡i‡‡iiiiiiiiiiiiiiiiiiiiiiiiiiiiiiiiiiiiiiiiiiiiiiiiiZiiZiiZiiZiiZiiZiiZiiZiiZZiZZiZZiZZiZZiZZiZZiZZiZZiZZiZZiZZiZZiZZiZZiZZiZZiZZiZZiZZiZZiZZiZZiZZiZZiZZiZZiZZiZZiZZiZZiZZiZZiZZiZZiZZiZZiZZiZZiZZiZZiZZiZZiZZiZZiZZiZZiZZiZZiZZiZZiZZiZZiZZiZZiZZiZZiZZiZZiZZiZZiZZiZZ-i<-i<-i<-i<-i<-i<-i<-i<-i<-i<-i<-i<-i<-i<-i<iZZiZZiZZiZZiZZiZZiZZiZZiZZ‡-–-–-¥-¥-¥-´-´-Ã-Ã--Ò--Ò--Ò--Ò--Ò--Ò--Ò--Ò--iZZiZZiZZiZZiZZiZZiZZiZZiZZiZZiZZiZZiZZiZZiZZiZZiZZiZZiZZiZZiZZiZZiZZiZZiZZiZZiZZiZZiZZiZZiZZiZZiZZiZZiZZiZZiZZiZZiZZiZZiZZiZZiZZiZZiZZiZZiZZiZZiZZiZZiZZiZZiZZiZZiZZiZZiZZiZZiZZiZZiZZiZZiZZiZZiZZiZZiZZiZZiZZiZZiZZiZZiZZiZZiZZiZZiZZiZZiZZ--------------------------------------iZZiZZiZZiZZiZZiZZiZiiZiiZiiZiiZiiZiiZiiZiiZiiZiiZiiZiiZiiZiiZiiZiiZiiZiiiiiiiiiiiiiiiiiiiiiiiiiiiii‡‡i‡‡i‡‡i‡‡i‡‡i‡‡i‡‡i‡‡i‡‡i‡‡i‡‡i‡‡i‡‡i‡‡i‡‡i‡‡i‡‡i‡‡i‡‡i‡‡i‡‡i‡‡i‡‡i‡‡i‡‡i‡‡i‡‡i‡‡i‡‡i‡‡i‡‡i‡‡i‡‡i‡‡i‡‡i‡‡i‡‡i‡‡i‡‡iiiiiiiiiiiiiiiiiiiiiiiiiiiiZiiZiiZiiZiiZiiZiiZiiZiiZiiZiiZiiZiiZiiZiiZiiZiiZiiZiiZZiZZiZZiZZiZZiZZiZZiZZiZZiZZiZZiZZiZZiZZiZZiZZiZZiZZiZZiZZiZZiZZiZZiZZiZZiZZiZZiZZiZZiZZiZZiZZiZZiZZiZZiZZiZZiZZiZZiZZiZZiZZiZZiZZiZZiZZiZZiZZiZZiZZiZZiZZiZZiZZiZZiZZiZZiZZiZZiZZiZZiZZ-i<-i<-i<-i<-i<-i<-i<-i<-i<-i<-i<-i<-i<-i<-i<-i<-i<-i<iZZiZZiZZiZZiZZiZZ‡-–-–-¥-¥-¥-´-´-Ã-Ã--Ò--Ò--Ò--Ò--Ò--Ò--Ò--Ò--iZZiZZiZZiZZiZZiZZiZZiZZiZZiZZiZZiZZiZZiZZiZZiZZiZZiZZiZZiZZiZZiZZiZZiZZiZZiZZiZZiZZiZZiZZiZZiZZiZZiZZiZZiZZiZZiZZiZZiZZiZZiZZiZZiZZiZZiZZiZZiZZiZZiZZiZZiZZiZZiZZiZZiZZiZZiZZiZZiZZiZZiZZiZZiZZiZZiZZiZZiZZiZZiZZiZZiZZiZZiZZiZZiZZiZZiZZiZZiZZ------------------------------------iZiiZiiZiiZiiZiiZiiZiiZiiZiiZiiZiiZiiZiiZiiZiiZiiZiiZiiZiiZiiZiiZiiZiiZiiZiiiiiiiiiiiiiiiiix‡ix‡ix‡ix‡ix‡ix‡ix‡ix‡ix‡ix‡ix‡ix‡ix‡ix‡ix‡ix‡ix‡ix‡ix‡ix‡ix‡ix‡ix‡ix‡ix‡ix‡ÒÃ‡ÒÃ‡ÒÃ‡ÒÃ‡ÒÃ‡ÒÃ‡ÒÃ‡ÒÃ‡ÒÃ‡ÒÃ‡ÒÃ‡ÒÃ‡Ò´‡iiiiiiiiiiZiiZiiZiiZiiZiiZiiZiiZiiZiiZiiZiiZiiZiiZiiZiiZiiZiiZiiZiiZiiZiiZiiZiiZiiZiiZiiZiiZiiZZiZZiZZiZZiZZiZZiZZiZZiZZiZZiZZiZZiZZiZZiZZiZZiZZiZZiZZiZZiZZiZZiZZiZZiZZiZZiZZiZZiZZiZZiZZiZZiZZiZZiZZiZZiZZiZZiZZiZZiZZiZZiZZiZZiZZiZZiZZiZZiZZiZZiZZiZZiZZiZZiZZiZZiZZiZZiZZiZZiZZiZZ-i<-i<-i<-i<-i<-i<-i<-i<-i<-i<-i<-i<-i<-i<-i<-i<-i<-i<-i<-i<-i<-i<iZZiZZ‡-–-–-¥-¥-¥-´-´-Ã-Ã--Ò--Ò--Ò--Ò--Ò--Ò--Ò--Ò--iZZiZZiZZiZZiZZiZZiZZiZZiZZiZZiZZiZZiZZiZZiZZiZZiZZiZZiZZiZZiZZiZZiZZiZZiZZiZZiZZiZZiZZiZZiZZiZZiZZiZZiZZiZZiZZiZZiZZiZZiZZiZZiZZiZZiZZiZZiZZiZZiZZiZZiZZiZZiZZiZZiZZiZZiZZiZZiZZiZZiZZiZZiZZiZZiZZiZZiZZiZZiZZiZZiZZiZZiZZiZZiZZiZZiZZiZZiZZiZZiZZ----------------------------------iZiiZiiZiiZiiZiiZiiZiiZiiZiiZiiZiiZiiZiiZiiZiiZiiZiiZiiZiiZiiZiiZiiZiiZiiZiiZiiZiix‡ix‡ix‡ix‡ix‡ix‡ix‡ix‡ix‡ix‡ix‡ix‡ix‡ÒÃ‡ÒÃ‡ÒÃ‡ÒÃ‡ÒÃ‡ÒÃ‡ÒÃ‡ÒÃ‡ÒÃ‡ÒÃ‡ÒÃ‡ÒÃ‡ÒÃ‡ÒÃ‡ÒÃ‡ÒÃ‡ÒÃ‡ÒÃ‡ÒÃ‡ÒÃ‡ÒÃ‡ÒÃ‡ÒÃ‡ÒÃ‡iiiiZiiZiiZiiZiiZiiZiiZiiZiiZiiZiiZiiZiiZiiZiiZiiZiiZiiZiiZiiZiiZiiZiiZiiZiiZiiZiiZiiZiiZiiZiiZiiZiiZiiZiiZiiZiiZiiZZiZZiZZiZZiZZiZZiZZiZZiZZiZZiZZiZZiZZiZZiZZiZZiZZiZZiZZiZZiZZiZZiZZiZZiZZiZZiZZiZZiZZiZZiZZiZZiZZiZZiZZiZZiZZiZZiZZiZZiZZiZZiZZiZZiZZiZZiZZiZZiZZiZZiZZiZZiZZiZZiZZiZZiZZiZZiZZiZZiZZ-i<-i<-i<-i<-i<-i<-i<-i<-i<-i<-i<-i<-i<-i<-i<-i<-i<-i<-i<-i<-i<-i<-i<-i<‡-–-–-¥-¥-¥-´-´-Ã-Ã--Ò--Ò--Ò--Ò--Ò--Ò--Ò--Ò--ZKZZKZZKZZKZZKZZKZZKZZKZZKZZKZZKZZKZZKZZKZZKZZKZZKZZKZZKZZZZZZZZZZZZZZZZZZZZZZZZZZZZZZZZZZZZZZZZZZZZZZZZZZZZZZZZZZZZZZZZZZZZZZZZZZZZZZZZZZZZZZZZZZZZZZZZZZZZZZZZZZZZZZZZiZZiZZiZZiZZiZZiZZiZZiZZiZZiZZiZZiZZiZZiZZiZZiZZiZZiZZiZZiZZiZZiZZiZZiZZiZZiZZiZZ------------------------------iZiiZiiZiiZiiZiiZiiZiiZiiZiiZiiZiiZiiZiiZiiZiiZiiZiiZiiZiiZiiZiiZiiZiiZiiZiiZiiZiiZiiZiix‡ix‡ix‡ix‡ix‡ix‡ix‡ix‡ix‡ix‡ix‡Ò´‡Ò´‡Ò´‡Ò´‡Ò´‡Ò´‡Ò´‡Ò´‡Ò´‡Ò´‡Ò´‡Ò´‡Ò´‡Ò´‡Ò´‡Ò´‡Ò´‡Ò´‡Ò´‡Ò´‡Ò´‡Ò´‡Ò´‡Ò´‡Ò´‡Ò´‡iZiiZiiZiiZiiZiiZiiZiiZiiZiiZiiZiiZiiZiiZiiZiiZiiZiiZiiZiiZiiZiiZiiZiiZiiZiiZiiZiiZiiZiiZiiZiiZiiZiiZiiZiiZiiZiiZiiZiiZiiZiiZiiZiiZiiZiiZZiZZiZZiZZiZZiZZiZZiZZiZZiZZiZZiZZiZZiZZiZZiZZiZZiZZiZZiZZiZZiZZiZZiZZiZZiZZiZZiZZiZZiZZiZZiZZiZZiZZiZZiZZiZZiZZiZZiZZiZZZZZZZZZZZZZZZZZZZZZZZZZZZZZZZZZZZZZZZZZ-i<-i<-i<-i<-i<-i<-i<-i<-i<-i<-i<-i<-i<-i<-i<-i<-i<-i<-i<-i<-i<-i<-i<‡-‡-–-–-¥-¥-¥-´-´-Ã-Ã--Ò--Ò--Ò--Ò--Ò--Ò--Ò--Ò--Ò--ZKZZKZZKZZKZZKZZKZZKZZKZZKZZKZZKZZKZZKZZKZZKZZKZZKZZKZZKZZKZZKZZKZZKZZKZZKZZKZZKZZKZZKZZKZZKZZKZZKZZKZZKZZKZZKZZKZZKZZKZZKZZKZZKZZKZZKZZKZZKZZKZZKZZKZZKZZKZZKZZKZZKZZKZZKZZKZZKZZKZZKZZKZZKZZKZZKZZKZZKZZKZZKZZKZZKZZKZZKZZKZZKZZKZZKZZKZZKZZKZZZZZZZZZZ----------------------------ZZiZZiZZiZZiZZiZZiZZiZZiZZiZZiZZiZZiZZiZZiZZiZZiZZiZZiZZiZZiZZiZZiZZiZZiZZiZZiZZiZZiZZiZZiZZiZZiZZiZZiiZiÃ´‡Ã´‡Ã´‡Ã´‡Ã´‡Ã´‡Ã´‡Ã´‡Ã´‡Ã´‡Ã´‡Ã´‡Ã´‡Ã´‡Ã´‡Ã´‡Ã´‡Ã´‡ix‡ix‡ix‡ix‡ix‡ix‡ix‡ix‡ix‡ix‡ix‡ix‡ix‡ix‡ix‡ix‡iZiZZiZZiZZiZZiZZiZZiZZiZZiZZiZZiZZiZZiZZiZZiZZiZZiZZiZZiZZiZZiZZiZZiZZiZZiZZiZZiZZiZZiZZiZZiZZiZZiZZiZZiZZiZZiZZiZZiZZiZZiZZiZZiZZiZZiZZiZZiZZiZZiZZiZZiZZiZZiZZiZZiZZZZZZZZZZZZZZZZZZZZZZZZZZZZZZZZZZKZZKZZKZZKZZKZZKZZKZZKZZKZZKZZKZZKZZKZZKZZKZZKZZKZZKZZKZZKZZKZZKZZKZZKZZKZZKZZKZZKZZKZZKZZKZ-i<-i<-i<-i<-i<-i<-i<-i<-i<-i<-i<-i<-i<-i<-i<-i<-i<-i<-i<-i<-i<-i<-i<‡-‡-–-–-¥-¥-¥-´-´-Ã-Ã--Ò--Ò--Ò--Ò--Ò--Ò--Ò--Ò--Ò---i<-i<-i<ZKZZKZZKZZKZZKZZKZZKZZKZZKZZKZZKZZKZZKZZKZZKZZKZZKZZKZZKZZKZZKZZKZZKZZKZZKZZKZZKZZKZZKZZKZZKZZKZZKZZKZZKZZKZZKZZKZZKZZKZZKZZKZZKZZKZZKZZKZZKZZKZZKZZKZZKZZKZZKZZKZZKZZKZZKZZKZZKZZKZZKZZKZZKZZKZZKZZKZZKZZKZZKZZKZZKZZKZZKZZKZZKZZKZZKZZKZZKiZKiZKi--------------------------ZZiZZiZZiZZiZZiZZiZZiZZiZZiZZiZZiZZiZZiZZiZZiZZiZZiZZiZZiZZiZZiZZiZZiZZiZZiZZiZZiZZiZZiZZiZZiÃ´xÃ´xÃ´xÃ´xÃ´xÃ´xZZiZZiZZiZZiix‡ix‡ix‡ix‡ix‡ix‡ix‡ix‡ix‡ix‡ix‡ix‡ix‡ix‡ix‡ix‡ix‡ix‡ix‡ix‡ix‡ix‡ix‡ix‡ix‡ix‡ix‡ix‡ix‡ix‡ix‡ix‡ix‡ZZiZZiZZiZZiZZiZZiZZiZZiZZiZZiZZiZZiZZiZZiZZiZZiZZiZZiZZiZZiZZiZZiZZiZZiZZiZZiZZiZZiZZiZZiZZiZZiZZiZZiZZiZZiZZiZZiZZiZZiZZiZZiZZiZZiZZiZZiZZiZKiZKiZKiZKiZKiZKiZKiZKiZKiZKiZKiZKiZKiZKiZKiZKiZKiZKiZKiZKiZKiZKiZKiZKiZKZZKZZKZZKZZKZZKZZKZZKZZKZZKZZKZZKZZKZZKZZKZZKZZKZZKZZKZZKZZKZZKZ-i<-i<-i<-i<-i<-i<-i<-i<-i<-i<-i<-i<-i<-i<-i<-i<-i<-i<-i<-i<-i<-i<-i<‡-‡-–-–-¥-¥-¥-´-´-Ã-Ã--Ò--Ò--Ò--Ò--Ò--Ò--Ò--Ò--Ò---i<-i<-i<-i<-i<-i<ZKZZKZZKZZKZZKZZKZZKZZKZZKZZKZZKZZKZZKZZKZZKZZKZZKZZKZZKZZKZZKZZKZZKZZKZZKZZKZZKZZKZZKZZKZZKZZKZZKZZKZZKZZKZZKZZKZZKZZKZZKZZKZZKZZKZZKZZKZZKZZKiZKiZKiZKiZKiZKiZKiZKiZKiZKiZKiZKiZKiZKiZKiZKiZKiZKiZKiZKiZKiZKiZKiZKiZKiZKiZKiZKiZKiZKiZKiZKiZKiZKiZKiZKiZKiZKiZKiZKiZKiZKiZKiZKiZKiZKiZKiZKiZKiZKiZKiZKiZKiZKiZKiZKiZKiZKiZKiZKiZKiZKiZKiZKiZKiZKiZZiZZiZZiZZiZZiZZiZZiZZiZZiZZiZZiZZiZZiZZiZZiZZiZZiZZiZZiZZiZZiZZiZZiZZiZZiZZiZZiZZiZZiZZiZZiZZiZZiZZiZZiZZiZx‡Zx‡Zx‡Zx‡Zx‡Zx‡Zx‡Zx‡Zx‡Zx‡Zx‡Zx‡Zx‡Zx‡Zx‡Zx‡Zx‡Zx‡Zx‡Zx‡Zx‡Zx‡Zx‡Zx‡Zx‡Zx‡Zx‡Zx‡Zx‡Zx‡Zx‡Zx‡ZZiZZiZZiZZiZZiZZiZZiZZiZZiZZiZZiZZiZZiZZiZZiZZiZZiZZiZZiZZiZZiZZiZZiZZiZZiZZiZZiZZiZZiZZiZZiZZiZZiZZiZZiZKiZKiZKiZKiZKiZKiZKiZKiZKiZKiZKiZKiZKiZKiZKiZKiZKiZKiZKiZKiZKiZKiZKiZKiZKiZKiZKiZKiZKiZKiZKiZKiZKiZKiZKiZKiZKiZKiZKiZKiZKiZKiZKiZKiZKiZKiZKiZKiZKiZKiZKiZKiZKiZKiZKi-Z<-Z<-Z<-Z<-Z<-Z<-Z<-Z<-Z<-Z<-Z<-Z<-Z<-Z<-Z<-Z<-Z<-Z<-Z<-Z<-Z<-Z<-Z<‡-‡-–-–-¥-¥-¥-´-´-Ã-Ã--Ò--Ò--Ò--Ò--Ò--Ò--Ò--Ò--Ò---Z<-Z<-Z<-Z<-Z<-Z<-Z<-Z<ZKiZKiZKiZKiZKiZKiZKiZKiZKiZKiZKiZKiZKiZKiZKiZKiZKiZKiZKiZKiZKiZKiZKiZKiZKiZKiZKiZKiZKiZKiZKiZKiZKiZKiZKiZKiZKiZKiZKiZKiZKiZKiZKiZKiZKiZKiZKiZKiZKiZKiZKiZKiZKiZKiZKiZKiZKiZKiZKiZKiZKiZKiZKiZKiZKiZKiZKiZKiZKiZKiZKiZKiZKiZKiZKiZKiZKiZKiZKiZKiZKiZKiZKiZKiZKiZKiZKiZKiZKiZKiZKiZKiZKiZKiZKiZKiZKiZKiZKiZKiZKiZKiZKiZKiZKiZKiZKiZKiZKiZKiZKiZKiZKiZKiZKiZKiZKiZKiZKiZZiZZiZZiZZiZZiZZiZZiZZiZZiZZiZZiZZiZZiZZiZZiZZiZZiZZiZZiZZiZZiZZiZZiZZiZZiZZiZZiZZiZx‡Zx‡Zx‡Zx‡Zx‡Zx‡Zx‡Zx‡Zx‡Zx‡Zx‡Zx‡Zx‡Zx‡Zx‡Zx‡Ã´‡Ã´‡Ã´‡Ã´‡Ã´‡Ã´‡Ã´‡Ã´‡Ã´‡Ã´‡Ã´‡Zx‡Zx‡Zx‡ZZiZZiZZiZZiZZiZZiZZiZZiZZiZZiZZiZZiZZiZZiZZiZZiZZiZZiZZiZZiZZiZZiZZiZZiZZiZZiZZiZZiZKiZKiZKiZKiZKiZKiZKiZKiZKiZKiZKiZKiZKiZKiZKiZKiZKiZKiZKiZKiZKiZKiZKiZKiZKiZKiZKiZKiZKiZKiZKiZKiZKiZKiZKiZKiZKiZKiZKiZKiZKiZKiZKiZKiZKiZKiZKiZKiZKiZKiZKiZKiZKiZKiZKiZKiZKiZKiZKiZKiZKiZKiZKiZKi-Z<-Z<-Z<-Z<-Z<-Z<-Z<-Z<-Z<-Z<-Z<-Z<-Z<-Z<-Z<-Z<-Z<-Z<-Z<-Z<-Z<-Z<-Z<-Z<-Z<-Z<-Z<-Z<-Z<-Z<-Z<-Z<-Z<-Z<-Z<-Z<-Z<-Z<-Z<-Z<-Z<-Z<-Z<-Z<-Z<-Z<-Z<-Z<-Z<-Z<-Z<-Z<ZKiZKiZKiZKiZKiZKiZKiZKiZKiZKiZKiZKiZKiZKiZKiZKiZKiZKiZKiZKiZKiZKiZKiZKiZKiZKiZKiZKiZKiZKiZKiZKiZKiZKiZKiZKiZKiZKiZKiZKiZKiZKiZKiZKiZKiZKiZKiZKiZKiZKiZKiZKiZKiZKiZKiZKiZKiZKiZKiZKiZKiZKiZKiZKiZKiZKiZKiZKiZKiZKiZKiZKiZKiZKiZKiZKiZKiZKiZKiZKiZKiZKiZKiZKiZKiZKiZKiZKiZKiZKiZKiZKiZKiZKiZKiZKiZKiZKiZKiZKiZKiZKiZKiZKiZKiZKiZKiZKiZKiZKiZKiZKiZKiZKiZKiZKiZKiZKiZKiZKiZKiZZiZZiZZiZZiZZiZZiZZiZZiZZiZZiZZiZZiZZiZZiZZiZZiZZiZZiZZiZZiZZiZZiZx‡Ã´‡Ã´‡Ã´‡Ã´‡Ã´‡Ã´‡Ã´‡Ã´‡Ã´‡Ã´‡Ã´‡Ã´‡Ã´‡Ã´‡Ã´‡Ã´‡Ã´‡Ã´‡Ã´‡Ã´‡Ã´‡Ã´‡Ã´‡Ã´‡Ã´‡Ã´‡Zx‡ZZiZZiZZiZZiZZiZZiZZiZZiZZiZZiZZiZZiZZiZZiZZiZZiZZiZZiZZiZZiZZiZKiZKiZKiZKiZKiZKiZKiZKiZKiZKiZKiZKiZKiZKiZKiZKiZKiZKiZKiZKiZKiZKiZKiZKiZKiZKiZKiZKiZKiZKiZKiZKiZKiZKiZKiZKiZKiZKiZKiZKiZKiZKiZKiZKiZKiZKiZKiZKiZKiZKiZKiZKiZKiZKiZKiZKiZKiZKiZKiZKiZKiZKiZKiZKiZKiZKiZKiZKiZKiZKiZKiZKiZKiZKiZKiZKi-Z<-Z<-Z<-Z<-Z<-Z<-Z<-Z<-Z<-Z<-Z<-Z<-Z<-Z<-Z<-Z<-Z<-Z<-Z<-Z<-Z<-Z<-Z<-Z<-Z<-Z<-Z<-Z<-Z<-Z<-Z<-Z<-Z<-Z<-Z<-Z<-Z<-Z<-Z<-Z<-Z<-Z<-Z<-Z<-Z<-Z<-Z<-Z<-Z<-Z<-Z<-Z<-Z<-Z<KKiKKiKKiKKiKKiKKiKKiKKiKKiKKiKKiKKiKKiKKiKKiKKiKKiKKiKKiKKiKKiKKiKKiKKiKKiKKiKKiKKiKKiKKiKKiKKiKKiKKiKKiKKiKKiKKiKKiKKiKKiKKiKKiKKiKKiKKiKKiKKiKKiKKiKKiKKiKKiKKiKKiKKiKKiKKiKKiKKiKKiKKiKKiKKiKKiKKiZKiZKiZKiZKiZKiZKiZKiZKiZKiZKiZKiZKiZKiZKiZKiZKiZKiZKiZKiZKiZKiZKiZKiZKiZKiZKiZKiZKiZKiZKiZKiZKiZKiZKiZKiZKiZKiZKiZKiZKiZKiZKiZKiZKiZKiZKiZKiZKiZKiZKiZKiZKiZKiZKiZKiZZiZZiZZiZZiZZiZZiZZiZZiZZiZZiZZiZZiZZiZZiZZiZZiÃ´‡Ã´‡Ã´‡Ã´‡Ã´‡Ã´‡Ã´‡Ã´‡Ã´‡Ã´‡Ã´‡Ã´‡Ã´‡Ã´‡Ã´‡Ã´‡Ã´‡Ã´‡Ã´‡Ã´‡Ã´‡Ã´‡Ã´‡Ã´‡Ã´‡Ã´‡Ã¥xÃ¥xÃ¥xÃ¥xÃ¥xÃ¥xÃ¥xÃ¥xZZiZZiZZiZZiZZiZZiZZiZZiZKiZKiZKiZKiZKiZKiZKiZKiZKiZKiZKiZKiZKiZKiZKiZKiZKiZKiZKiZKiZKiZKiZKiZKiZKiZKiZKiZKiZKiZKiZKiZKiZKiZKiZKiZKiZKiZKiZKiZKiZKiZKiZKiZKiZKiZKiZKiZKiZKiZKiZKiZKiZKiZKiZKiKKiKKiKKiKKiKKiKKiKKiKKiKKiKKiKKiKKiKKiKKiKKiKKiKKiKKiKKiKKiKKiKKiKKiKKiKKiKKiKKiKKiKKiKKiKKiKKiZ<Z<Z<Z<Z<Z<Z<Z<Z<Z<Z<Z<Z<Z<Z<Z<Z<Z<Z<Z<Z<Z<Z<Z<Z<Z<Z<Z<Z<Z<Z<Z<Z<Z<Z<Z<Z<Z<Z<Z<Z<Z<Z<Z<Z<Z<Z<Z<Z<Z<Z<Z<Z<Z<Z<KKiKKiKKiKKiKKiKKiKKiKKiKKiKKiKKiKKiKKiKKiKKiKKiKKiKKiKKiKKiKKiKKiKKiKKiKKiKKiKKiKKiKKiKKiKKiKKiKKiKKiKKiKKiKKiKKiKKiKKiKKiKKiKKiKKiKKiKKiKKiKKiKKiKKiKKiKKiKKiKKiKKiKKiKKiKKiKKiKKiKKiKKiKKiKKiKKiKKiKKiKKiKKiKKiKKiKKiKKiKKiKKiKKiKKiKKiKKiKKiKKiKKiKKiKKiKKiKKiKKiKKiKKiKKiKKiKKiKKiKKiKKiKKiKKiKKiKKiKKiKKiKKiKKiKKiKKiKKiKKiKKiKKiKKiKKiKKiKKiKKiKKiKKiKKiKKiKKiKKiKKiZKiZKiZKiZZiZZiZZiZZiZZi´¥x´¥x´¥x´¥x´¥x´¥x´¥xÃ´‡Ã´‡Ã´‡Ã´‡Ã´‡Ã´‡Ã´‡Ã´‡Ã´‡Ã´‡Ã´‡Ã´‡Ã´‡Ã´‡Ã´‡Ã´‡Zi‡Zi‡Zi‡Zi‡Zi‡Zi‡ZZiZZiZZiZZiZZiZZiZZiZZiZZiZZiZZiZZiZKiZKiZKiKKiKKiKKiKKiKKiKKiKKiKKiKKiKKiKKiKKiKKiKKiKKiKKiKKiKKiKKiKKiKKiKKiKKiKKiKKiKKiKKiKKiKKiKKiKKiKKiKKiKKiKKiKKiKKiKKiKKiKKiKKiKKiKKiKKiKKiKKiKKiKKiKKiKKiKKiKKiKKiKKiKKiKKiKKiKKiKKiKKiKKiKKiKKiKKiKKiKKiKKiKKiKKiKKiKKiKKiKKiKKiKKiKKiKKiKKiKKiKKiKKiKKiKKiKKiKKiKKiKKiKKiKKiKKiKKiKKiZ<Z<Z<Z<Z<Z<Z<Z<Z<Z<Z<Z<Z<Z<Z<Z<Z<Z<Z<Z<Z<Z<Z<Z<Z<Z<Z<Z<Z<Z<Z<Z<Z<Z<Z<Z<Z<Z<Z<Z<Z<Z<Z<Z<Z<Z<Z<Z<Z<Z<Z<Z<Z<Z<Z<Z<Z<KKiKKiKKiKKiKKiKKiKKiKKiKKiKKiKKiKKiKKiKKiKKiKKiKKiKKiKKiKKiKKiKKiKKiKKiKKiKKiKKiKKiKKiKKiKKiKKiKKiKKiKKiKKiKKiKKiKKiKKiKKiKKiKKiKKiKKiKKiKKiKKiKKiKKiKKiKKiKKiKKiKKiKKiKKiKKiKKiKKiKKiKKiKKiKKiKKiKKiKKiKKiKKiKKiKKiKKiKKiKKiKKiKKiKKiKKiKKiKKiKKiKKiKKiKKiKKiKKiKKiKKiKKiKKiKKiKKiKKiKKiKKiKKiKKiKKiKKiKKiKKiKKiKKiKKiKKiKKiKKiKKiKKiKKiKKiKKiKKiKKiKKiKKiKKiKKiKKiKKiKKiKKiKKiKKiKKi´¥x´¥x´¥x´¥x´¥x´¥x´¥x´¥xKZiKZiKZiKZiKZiZi‡Zi‡Zi‡Zi‡Zi‡Zi‡Zi‡Zi‡Zi‡Zi‡Zi‡Zi‡Zi‡Zi‡Zi‡Zi‡Zi‡Zi‡Zi‡KZiKZiKZiKZiKZiKZiKZiKKiKKiKKiKKiKKiKKiKKiKKiKKiKKiKKiKKiKKiKKiKKiKKiKKiKKiKKiKKiKKiKKiKKiKKiKKiKKiKKiKKiKKiKKiKKiKKiKKiKKiKKiKKiKKiKKiKKiKKiKKiKKiKKiKKiKKiKKiKKiKKiKKiKKiKKiKKiKKiKKiKKiKKiKKiKKiKKiKKiKKiKKiKKiKKiKKiKKiKKiKKiKKiKKiKKiKKiKKiKKiKKiKKiKKiKKiKKiKKiKKiKKiKKiKKiKKiKKiKKiKKiKKiKKiKKiKKiKKiKKiKKiKKiKKiKKiKKiZ<Z<Z<Z<Z<Z<Z<Z<Z<Z<Z<Z<Z<Z<Z<Z<Z<Z<Z<Z<Z<Z<Z<Z<Z<Z<Z<Z<Z<Z<Z<Z<Z<Z<Z<Z<Z<Z<Z<Z<Z<Z<Z<Z<Z<Z<Z<Z<Z<Z<Z<Z<Z<Z<Z<Z<Z<Z<KKiKKiKKiKKiKKiKKiKKiKKiKKiKKiKKiKKiKKiKKiKKiKKiKKiKKiKKiKKiKKiKKiKKiKKiKKiKKiKKiKKiKKiKKiKKiKKiKKiKKiKKiKKiKKiKKiKKiKKiKKiKKiKKiKKiKKiKKiKKiKKiKKiKKiKKiKKiKKiKKiKKiKKiKKiKKiKKiKKiKKiKKiKKiKKiKKiKKiKKiKKiKKiKKiKKiKKiKKiKKiKKiKKiKKiKKiKKiKKiKKiKKiKKiKKiKKiKKiKKiKKiKKiKKiKKiKKiKKiKKiKKiKKiKKiKKiKKiKKiKKiKKiKKiKKiKKiKKiKKiKKiKKiKKiKKiKKiKKiKKiKKiKKiKKiKKiKKiKKiKKiKKiKKiKKiKKiKKiKKiKKiKKiKKiKKiKKiKKiKKiKKiKKiKKiKKiKKiKKiKKiKZiKZiKZiZi‡Zi‡Zi‡Zi‡Zi‡Zi‡Zi‡Zi‡Zi‡Zi‡Zi‡Zi‡Zi‡Zi‡KZiKZiKZiKKiKKiKKiKKiKKiKKiKKiKKiKKiKKiKKiKKiKKiKKiKKiKKiKKiKKiKKiKKiKKiKKiKKiKKiKKiKKiKKiKKiKKiKKiKKiKKiKKiKKiKKiKKiKKiKKiKKiKKiKKiKKiKKiKKiKKiKKiKKiKKiKKiKKiKKiKKiKKiKKiKKiKKiKKiKKiKKiKKiKKiKKiKKiKKiKKiKKiKKiKKiKKiKKiKKiKKiKKiKKiKKiKKiKKiKKiKKiKKiKKiKKiKKiKKiKKiKKiKKiKKiKKiKKiKKiKKiKKiKKiKKiKKiKKiKKiKKiKKiKKiZ<Z<Z<Z<Z<Z<Z<Z<Z<Z<Z<Z<Z<Z<Z<Z<Z<Z<Z<Z<Z<Z<Z<Z<Z<Z<Z<Z<Z<Z<Z<Z<Z<Z<Z<Z<Z<Z<Z<Z<Z<Z<Z<Z<Z<Z<Z<Z<Z<Z<Z<Z<Z<Z<Z<Z<Z<Z<Z<KKiKKiKKiKKiKKiKKiKKiKKiKKiKKiKKiKKiKKiKKiKKiKKiKKiKKiKKiKKiKKiKKiKKiKKiKKiKKiKKiKKiKKiKKiKKiKKiKKiKKiKKiKKiKKiKKiKKiKKiKKiKKiKKiKKiKKiKKiKKiKKiKKiKKiKKiKKiKKiKKiKKiKKiKKiKKiKKiKKiKKiKKiKKiKKiKKiKKiKKiKKiKKiKKiKKiKKiKKiKKiKKiKKiKKiKKiKKiKKiKKiKKiKKiKKiKKiKKiKKiKKiKKiKKiKKiKKiKKiKKiKKiKKiKKiKKiKKiKKiKKiKKiKKiKKiKKiKKiKKiKKiKKiKKiKKiKKiKKiKKiKKiKKiKKiKKiKKiKKiKKiKKiKKiKKiKKiKKiKKiKKiKKiKKiKKiKKiKKiKKiKKiKKiKKiKKiKKiKKiKKiKKiKKiKKiKKiKKiKKiKKiKKiKKiKKiKKiZi‡Zi‡Zi‡´¥‡´¥‡´¥x´¥x´¥x´¥x´¥x´¥x´¥x´¥xKKiKKiKKiKKiKKiKKiKKiKKiKKiKKiKKiKKiKKiKKiKKiKKiKKiKKiKKiKKiKKiKKiKKiKKiKKiKKiKKiKKiKKiKKiKKiKKiKKiKKiKKiKKiKKiKKiKKiKKiKKiKKiKKiKKiKKiKKiKKiKKiKKiKKiKKiKKiKKiKKiKKiKKiKKiKKiKKiKKiKKiKKiKKiKKiKKiKKiKKiKKiKKiKKiKKiKKiKKiKKiKKiKKiKKiKKiKKiKKiKKiKKiKKiKKiKKiKKiKKiKKiKKiKKiKKiKKiKKiKKiKKiKKiZ-Z-Z-Z-Z-Z-Z-Z-Z-Z-Z-Z-Z-Z-Z-Z-Z-Z-Z-Z-Z-Z-Z-Z-Z-Z-Z-Z-Z-Z-Z-Z-Z-Z-Z-Z-Z-Z-Z-Z-Z-Z-Z-Z-Z-Z-Z-Z-Z-Z-Z-Z-Z-Z-Z-Z-Z-Z-Z-Z-Z-K<iK<iK<iK<iK<iK<iK<iK<iK<iK<iK<iK<iK<iK<iK<iK<iK<iK<iK<iK<iK<iK<iK<iK<iK<iK<iK<iK<iK<iK<iK<iK<iK<iK<iK<iK<iK<iK<iK<iK<iK<iK<iK<iK<iK<iK<iK<iKKiKKiKKiKKiKKiKKiKKiKKiKKiKKiKKiKKiKKiKKiKKiKKiKKiKKiKKiKKiKKiKKiKKiKKiKKiKKiKKiKKiKKiKKiKKiKKiKKiKKiKKiKKiKKiKKiKKiKKiKKiKKiKKiKKiKKiKKiKKiKKiKKiKKiKKiKKiKKiKKiKKiKKiKKiKKiKKiKKiKKiKKiKKiKKiKKiKKiKKiKKiKKiKKiKKiKKiKKiKKiKKiKKiKKiKKiKKiKKiKKiKKiKKiKKiKKiKKiKKiKKi´–x´–x´–x´–x´–x´–x´–x´–x´–x´–x´–x´¥x´¥x´¥x´¥x´¥x´¥x´¥x´¥x´¥x´¥x´¥x´¥x´¥x´¥x´–x´–x´–xKKiKKiKKiKKiKKiKKiKKiKKiKKiKKiKKiKKiKKiKKiKKiKKiKKiKKiKKiKKiKKiKKiKKiKKiKKiKKiKKiKKiKKiKKiKKiKKiKKiKKiKKiKKiKKiKKiKKiKKiKKiKKiKKiKKiKKiKKiKKiKKiKKiKKiKKiKKiKKiKKiKKiKKiKKiKKiKKiKKiKKiKKiKKiKKiKKiKKiKKiKKiKKiKKiKKiKKiKKiKKiKKiKKiKKiKKiKKiKKiKKiKKiKKiKKiKKiKKiKKiKKiKKiKKiKKiKKiKKiKKiKKiK<iZ-Z-Z-Z-Z-Z-Z-Z-Z-Z-Z-Z-Z-Z-Z-Z-Z-Z-Z-Z-Z-Z-Z-Z-Z-Z-Z-Z-Z-Z-Z-Z-Z-Z-Z-Z-Z-Z-Z-Z-Z-Z-Z-Z-Z-Z-Z-Z-Z-Z-Z-Z-Z-Z-Z-Z-Z-Z-Z-Z-Z-Z-K<iK<iK<iK<iK<iK<iK<iK<iK<iK<iK<iK<iK<iK<iK<iK<iK<iK<iK<iK<iK<iK<iK<iK<iK<iK<iK<iK<iK<iK<iK<iK<iK<iK<iK<iK<iK<iK<iK<iK<iK<iK<iK<iK<iK<iK<iK<iK<iK<iK<iK<iK<iK<iK<iK<iK<iK<iK<iK<iK<iK<iK<iK<iK<iK<iK<iK<iK<iK<iK<iK<iKKiKKiKKiKKiKKiKKiKKiKKiKKiKKiKKiKKiKKiKKiKKiKKiKKiKKiKKiKKiKKiKKiKKiKKiKKiKKiKKiKKiKKiKKiKKiKKiKKiKKiKKiKKiKKiKKiKKiKKiKKiKKiKKiKKiKKiKKiKKiKKiKKiKKiKKiKKi¥–x¥–x¥–x¥–x¥–x¥–x¥–x¥–x¥–x¥–x¥–x¥–x¥–x¥–x¥–x¥–x¥–x¥–x¥–x¥–x¥–x¥–x¥–x¥–x¥–x¥–x¥–x¥–x¥–x¥–x¥–x¥–x¥–x¥–x¥–x¥–x¥–x¥–x¥–xKKiKKiKKiKKiKKiKKiKKiKKiKKiKKiKKiKKiKKiKKiKKiKKiKKiKKiKKiKKiKKiKKiKKiKKiKKiKKiKKiKKiKKiKKiKKiKKiKKiKKiKKiKKiKKiKKiKKiKKiKKiKKiKKiKKiKKiKKiKKiKKiKKiKKiKKiKKiKKiKKiKKiKKiKKiKKiKKiKKiKKiKKiKKiKKiK<iK<iK<iK<iK<iK<iK<iK<iK<iK<iK<iK<iK<iK<iK<iK<iK<iK<iK<iK<iK<iK<iK<iK<iK<iK<iK<iK<iK<iK<iK<iK<iK-K-K-K-K-K-K-K-K-K-K-K-K-K-K-K-K-K-K-K-K-K-K-K-K-K-K-K-K-K-K-K-K-K-K-K-K-K-K-K-K-K-K-K-K-K-K-K-K-K-K-K-K-K-K-K-K-K-K-K-K-K-K-<<i<<i<<i<<i<<i<<i<<i<<i<<i<<i<<i<<i<<i<<i<<i<<i<<i<<i<<i<<i<<i<<i<<i<<i<<i<<i<<i<<i<<i<<i<<i<<i<<i<<i<<i<<i<<i<<i<<i<<i<<i<<i<<i<<i<<i<<i<<i<<i<<i<<i<<i<<i<<i<<i<<i<<i<<i<<i<<i<<i<<i<<i<<i<<i<<i<<i<<i<<i<<i<<i<<i<<i<<i<<i<<i<<i<<i<<i<<i<<i<<i<Ki<Ki<Ki<Ki<Ki<Ki<Ki<Ki<Ki<Ki<Ki<Ki<Ki<KiKKiKKiKKiKKiKKiKKiKKiKKiKKiKKiKKiKKiKKiKKiKKiKKiKKiKKiKKiKKiKKiKKi¥–x¥–x¥–x¥–x¥–x¥–x¥–x¥–x¥–x¥–x¥–x¥–x¥–x¥–x¥–x¥–x¥–x¥–x¥–x¥–x¥–x¥–x¥–x¥–x¥–x¥–x¥–xKKiKKiKKiKKiKKiKKiKKiKKiKKiKKiKKiKKiKKiKKiKKiKKiKKiKKiKKiKKiKKiKKiKKiKKiKKiKKiKKiKKiKKiKKiKKiKKiKKiKKiKKiKKiKKiKKiKKiKKiKKiKKiKKiKKiKKiKKi<Ki<Ki<Ki<Ki<Ki<Ki<Ki<Ki<Ki<Ki<Ki<Ki<Ki<Ki<Ki<<i<<i<<i<<i<<i<<i<<i<<i<<i<<i<<i<<i<<i<<i<<i<<i<<i<<i<<i<<i<<i<<i<<i<<i<<i<<i<<i<<i<<i<<i<<i<<i<<i<<i<<i<<i<<i<<i<<i<<i<<i<<i<<i<<i<<i<<i<<i<<i<<i<<i<<i<<iK-K-K-K-K-K-K-K-K-K-K-K-K-K-K-K-K-K-K-K-K-K-K-K-K-K-K-K-K-K-K-K-K-K-K-K-K-K-K-K-K-K-K-K-K-K-K-K-K-K-K-K-K-K-K-K-K-K-K-K-K-K-K-K-<<i<<i<<i<<i<<i<<i<<i<<i<<i<<i<<i<<i<<i<<i<<i<<i<<i<<i<<i<<i<<i<<i<<i<<i<<i<<i<<i<<i<<i<<i<<i<<i<<i<<i<<i<<i<<i<<i<<i<<i<<i<<i<<i<<i<<i<<i<<i<<i<<i<<i<<i<<i<<i<<i<<i<<i<<i<<i<<i<<i<<i<<i<<i<<i<<i<<i<<i<<i<<i<<i<<i<<i<<i<<i<<i<<i<<i<<i<<i<<i<<i<<i<<i<<i<<i<<i<<i<Ki<Ki<Ki<Ki<Ki<Ki<Ki<Ki<Ki<Ki<Ki<Ki<Ki<Ki<Ki<Ki<Ki<Ki<Ki<Ki<Ki<Ki<Ki<Ki<Ki<Ki<Ki<Ki<Ki<Ki<Ki¥–x¥–x¥–x¥–x¥–x¥–x¥–xKKiKKiKKiKKiKKiKKiKKiKKiKKiKKiKKiKKiKKiKKiKKiKKiKKiKKiKKiKKiKKiKKiKKiKKiKKiKKi<Ki<Ki<Ki<Ki<Ki<Ki<Ki<Ki<Ki<Ki<Ki<Ki<Ki<Ki<Ki<Ki<Ki<Ki<Ki<Ki<Ki<Ki<Ki<Ki<Ki<Ki<Ki<Ki<Ki<Ki<Ki<Ki<Ki<Ki<Ki<Ki<Ki<Ki<<i<<i<<i<<i<<i<<i<<i<<i<<i<<i<<i<<i<<i<<i<<i<<i<<i<<i<<i<<i<<i<<i<<i<<i<<i<<i<<i<<i<<i<<i<<i<<i<<i<<i<<i<<i<<i<<i<<i<<i<<i<<i<<i<<i<<i<<i<<i<<i<<i<<i<<i<<i<<i<<i<<i<<i<<i<<i<<i<<i<<i<<i<<i<<i<<i<<i<<iK-K-K-K-K-K-K-K-K-K-K-K-K-K-K-K-K-K-K-K-K-K-K-K-K-K-K-K-K-K-K-K-K-K-K-K-K-K-K-K-K-K-K-K-K-K-K-K-K-K-K-K-K-K-K-K-K-K-K-K-K-K-K-K-K-<<i<<i<<i<<i<<i<<i<<i<<i<<i<<i<<i<<i<<i<<i<<i<<i<<i<<i<<i<<i<<i<<i<<i<<i<<i<<i<<i<<i<<i<<i<<i<<i<<i<<i<<i<<i<<i<<i<<i<<i<<i<<i<<i<<i<<i<<i<<i<<i<<i<<i<<i<<i<<i<<i<<i<<i<<i<<i<<i<<i<<i<<i<<i<<i<<i<<i<<i<<i<<i<<i<<i<<i<<i<<i<<i<<i<<i<<i<<i<<i<<i<<i<<i<<i<<i<<i<<i<<i<<i<<i<<i<<i<<i<<i<<i<<i<Ki<Ki<Ki<Ki<Ki<Ki<Ki<Ki<Ki<Ki<Ki<Ki<Ki<Ki<Ki<Ki<Ki<Ki<Ki<Ki<Ki<Ki<Ki<Ki<Ki<Ki<Ki<Ki<Ki<Ki<Ki<Ki<Ki<Ki<Ki<Ki<Ki<Ki<Ki<Ki<Ki<Ki<Ki<Ki<Ki<Ki<Ki<Ki<Ki<Ki<Ki<Ki<Ki<Ki<Ki<Ki<Ki<Ki<Ki<Ki<Ki<Ki<Ki<KiKKxKKxKKxKKxKKxKKxKKxKKxKKxKKxKKxKKxKKxKKxKKxKKx<Ki<Ki<Ki<Ki<<i<<i<<i<<i<<i<<i<<i<<i<<i<<i<<i<<i<<i<<i<<i<<i<<i<<i<<i<<i<<i<<i<<i<<i<<i<<i<<i<<i<<i<<i<<i<<i<<i<<i<<i<<i<<i<<i<<i<<i<<i<<i<<i<<i<<i<<i<<i<<i<<i<<i<<i<<i<<i<<i<<i<<i<<i<<i<<i<<i<<i<<i<<i<<i<<i<<i<<i<<i<<i<<i<<i<<i<<i<<i<<iK-K-K-K-K-K-K-K-K-K-K-K-K-K-K-K-K-K-K-K-K-K-K-K-K-K-K-K-K-K-K-K-K-K-K-K-K-K-K-K-K-K-K-K-K-K-K-K-K-K-K-K-K-K-K-K-K-K-K-K-K-K-K-K-K-K-K-<<i<<i<<i<<i<<i<<i<<i<<i<<i<<i<<i<<i<<i<<i<<i<<i<<i<<i<<i<<i<<i<<i<<i<<i<<i<<i<<i<<i<<i<<i<<i<<i<<i<<i<<i<<i<<i<<i<<i<<i<<i<<i<<i<<i<<i<<i<<i<<i<<i<<i<<i<<i<<i<<i<<i<<i<<i<<i<<i<<i<<i<<i<<i<<i<<i<<i<<i<<i<<i<<i<<i<<i<<i<<i<<i<<i<<i<<i<<i<<i<<i<<i<<i<<i<<i<<i<<i<<i<<i<<i<<i<<i<<i<<i<<i<<i<<i<<i<<i<<i<<i<<i<<i<<i<<i<<i<Ki<Ki<Ki<Ki<Ki<Ki<Ki<Ki<Ki<Ki<Ki<Ki<Ki<Ki<Ki<Ki<Ki<Ki<Ki<Ki<Ki<Ki<Ki<Ki<Ki<Ki<Ki<Ki<Ki<Ki<Ki<Ki<Ki<Ki<Ki<Ki<Ki<Ki<Ki<Ki¥–x¥–x¥–x¥–x¥–x¥–x¥–x¥–x¥–x¥–x¥–x¥–xKKxKKxKKxKKxKKxKKxKKxKKxKKxKKxKKxKKxKKxKKxKKxKKxKKxKKxKKxKKxKKxKKxKKxKKxKKx<<i<<i<<i<<i<<i<<i<<i<<i<<i<<i<<i<<i<<i<<i<<i<<i<<i<<i<<i<<i<<i<<i<<i<<i<<i<<i<<i<<i<<i<<i<<i<<i<<i<<i<<i<<i<<i<<i<<i<<i<<i<<i<<i<<i<<i<<i<<i<<i<<i<<i<<i<<i<<i<<i<<i<<i<<i<<i<<i<<i<<i<<i<<i<<i<<i<<i<<i<<i<<i<<iK-K-K-K-K-K-K-K-K-K-K-K-K-K-K-K-K-K-K-K-K-K-K-K-K-K-K-K-K-K-K-K-K-K-K-K-K-K-K-K-K-K-K-K-K-K-K-K-K-K-K-K-K-K-K-K-K-K-K-K-K-K-K-K-K-K-K-K-<<i<<i<<i<<i<<i<<i<<i<<i<<i<<i<<i<<i<<i<<i<<i<<i<<i<<i<<i<<i<<i<<i<<i<<i<<i<<i<<i<<i<<i<<i<<i<<i<<i<<i<<i<<i<<i<<i<<i<<i<<i<<i<<i<<i<<i<<i<<i<<i<<i<<i<<i<<i<<i<<i<<i<<i<<i<<i<<i<<i<<i<<i<<i<<i<<i<<i<<i<<i<<i<<i<<i<<i<<i<<i<<i<<i<<i<<i<<i<<i<<i<<i<<i<<i<<i<<i<<i<<i<<i<<i<<i<<i<<i<<i<<i<<i<<i<<i<<i<<i<<i<<i<<i<<i<<i<<i<<i<<i<<i<<i<<i<<i<<i<<i<<i<<i<<i<<i<Ki<Ki<Ki<Ki<Ki<Ki<Ki<Ki<Ki<Ki––x––x¥–x¥–x¥–x¥–x¥–x¥–x¥–x¥–x––x––x––x––x––x––x––x––x––x––x––x––x––x––x––x¥–x¥–x¥–x¥–x¥–x¥–x¥–x¥–x<Ki<Ki<Ki<Ki<Ki<Ki<Ki<Ki<Ki<Ki<Ki<Ki<Ki<Ki<Ki<Ki<Ki<Ki<Ki<Ki<Ki<Ki<Ki<Ki<Ki<Ki<Ki<Ki<Ki<Ki<Ki<<i<<i<<i<<i<<i<<i<<i<<i<<i<<i<<i<<i<<i<<i<<i<<i<<i<<i<<i<<i<<i<<i<<i<<i<<i<<i<<i<<i<<i<<i<<i<<i<<i<<i<<i<<i<<i<<i<<i<<i<<i<<i<<i<<i<<i<<i<<i<<i<<i<<i<<i<<i<<i<<i<<i<<i<<i<<i<<i<<iK-K-K-K-K-K-K-K-K-K-K-K-K-K-K-K-K-K-K-K-K-K-K-K-K-K-K-K-K-K-K-K-K-K-K-K-K-K-K-K-K-K-K-K-K-K-K-K-K-K-K-K-K-K-K-K-K-K-K-K-K-K-K-K-K-K-K-K-K-<<i<<i<<i<<i<<i<<i<<i<<i<<i<<i<<i<<i<<i<<i<<i<<i<<i<<i<<i<<i<<i<<i<<i<<i<<i<<i<<i<<i<<i<<i<<i<<i<<i<<i<<i<<i<<i<<i<<i<<i<<i<<i<<i<<i<<i<<i<<i<<i<<i<<i<<i<<i<<i<<i<<i<<i<<i<<i<<i<<i<<i<<i<<i<<i<<i<<i<<i<<i<<i<<i<<i<<i<<i<<i<<i<<i<<i<<i<<i<<i<<i<<i<<i<<i<<i<<i<<i<<i<<i<<i<<i<<i<<i<<i<<i<<i<<i<<i<<i<<i<<i<<i<<i<<i<<i<<i<<i<<i<<i<<i<<i–‡x–‡x–‡x–‡x–‡x–‡x–‡x–‡x–‡x–‡x–‡x–‡x–‡x–‡x–‡x–‡x–‡x–‡x––x––x––x––x––x––x––x––x––x––x––x––x––x––x––x––x––x––x––x––x––x––x––x––x––x––x<Ki<Ki<Ki<Ki<Ki<Ki<Ki<Ki<Ki<Ki<Ki<Ki<Ki<Ki<Ki<Ki<Ki<Ki<Ki<Ki<Ki<Ki<Ki<Ki<Ki<Ki<Ki<Ki<Ki<Ki<Ki<Ki<Ki<Ki<Ki<Ki<Ki<Ki<Ki<Ki<Ki<Ki<Ki<Ki<<i<<i<<i<<i<<i<<i<<i<<i<<i<<i<<i<<i<<i<<i<<i<<i<<i<<i<<i<<i<<i<<i<<i<<i<<i<<i<<i<<i<<i<<i<<i<<i<<i<<i<<i<<i<<i<<i<<i<<i<<i<<i<<i<<i<<i<<i<<i<<i<<i<<i<<i<<iK-K-K-K-K-K-K-K-K-K-K-K-K-K-K-K-K-K-K-K-K-K-K-K-K-K-K-K-K-K-K-K-K-K-K-K-K-K-K-K-K-K-K-K-K-K-K-K-K-K-K-K-K-K-K-K-K-K-K-K-K-K-K-K-K-K-K-K-K-K-K-<<i<<i<<i<<i<<i<<i<<i<<i<<i<<i<<i<<i<<i<<i<<i<<i<<i<<i<<i<<i<<i<<i<<i<<i<<i<<i<<i<<i<<i<<i<<i<<i<<i<<i<<i<<i<<i<<i<<i<<i<<i<<i<<i<<i<<i<<i<<i<<i<<i<<i<<i<<i<<i<<i<<i<<i<<i<<i<<i<<i<<i<<i<<i<<i<<i<<i<<i<<i<<i<<i<<i<<i<<i<<i<<i<<i<<i<<i<<i<<i<<i<<i<<i<<i<<i<<i<<i<<i<<i<<i<<i<<i<<i<<i<<i<<i<<i<<i<<i<<i<<i<<i<<i<<i<<i<<i<<i<<i–‡x–‡x–‡x–‡x–‡x–‡x–‡x–‡x–‡x–‡x–‡x–‡x–‡x–‡x–‡x–‡x–‡x–‡x––x––x––x––x––x––x––x––x––x––x<Ki<Ki<Ki<Ki<Ki<Ki<Ki<Ki<Ki<Ki<Ki<Ki<Ki<Ki<Ki<Ki<Ki<Ki<Ki<Ki<Ki<Ki<Ki<Ki<Ki<Ki<Ki<Ki<Ki<Ki<Ki<Ki<Ki<Ki<Ki<Ki<Ki<Ki<Ki<Ki<Ki<Ki<Ki<Ki<Ki<Ki<Ki<Ki<Ki<Ki<Ki<Ki<Ki<Ki<Ki<Ki<Ki<Ki<Ki<Ki<Ki<Ki<Ki<Ki<Ki<Ki<Ki<<i<<i<<i<<i<<i<<i<<i<<i<<i<<i<<i<<i<<i<<i<<i<<i<<i<<i<<i<<i<<i<<i<<i<<i<<i<<i<<i<<i<<i<<i<<i<<i<<i<<i<<i<<i<<i<<i<<i<<i<<i<<i<<i<<i<<i<<iK-K-K-K-K-K-K-K-K-K-K-K-K-K-K-K-K-K-K-K-K-K-K-K-K-K-K-K-K-K-K-K-K-K-K-K-K-K-K-K-K-K-K-K-K-K-K-K-K-K-K-K-K-K-K-K-K-K-K-K-K-K-K-K-K-K-K-K-K-K-K-K--<i-<i-<i-<i-<i-<i-<i-<i-<i-<i-<i-<i-<i-<i-<i-<i-<i-<i-<i-<i-<i-<i-<i-<i-<i-<i-<i-<i-<i-<i-<i-<i-<i-<i-<i-<i-<i-<i-<i-<i-<i-<i-<i-<i-<i-<i-<i-<i-<i-<i-<i-<i-<i-<i-<i-<i-<i-<i-<i-<i-<i-<i-<i-<i-<i-<i-<i-<i-<i-<i-<i-<i-<i-<i-<i-<i-<i-<i-<i-<i<<i<<i<<i<<i<<i<<i<<i<<i<<i<<i<<i<<i<<i<<i<<i<<i<<i<<i<<i<<i<<i<<i<<i<<i<<i<<i<<i<<i<<i<<i<<i–‡x–‡x–‡x–‡x–‡x–‡x<<i<<i<<i<<i<<i<<i<Ki<Ki<Ki<Ki<Ki<Ki<Ki<Ki<Ki<Ki<Ki<Ki<Ki<Ki<Ki<Ki<Ki<Ki<Ki<Ki<Ki<Ki<Ki<Ki<Ki<Ki<Ki<Ki<Ki<Ki<Ki<Ki<Ki<Ki<Ki<Ki<Ki<Ki<Ki<Ki<Ki<Ki<Ki<Ki<Ki<Ki<Ki<Ki<Ki<Ki<Ki<Ki<Ki<Ki<Ki<Ki<Ki<Ki<Ki<Ki<Ki<Ki<Ki<Ki<Ki<Ki<Ki<Ki<Ki<Ki<Ki<Ki<Ki<Ki<Ki<Ki<Ki-<i-<i-<i-<i-<i-<i-<i-<i-<i-<i-<i-<i-<i-<i-<i-<i-<i-<i-<i-<i-<i-<i-<i-<i-<i-<i-<i-<i-<i-<i-<i-<i-<i-<i-<i-<i-<i-<i-<i-<i-<i-<i-<i-<i-<i-<i-<i-<iK-K-K-K-K-K-K-K-K-K-K-K-K-K-K-K-K-K-K-K-K-K-K-K-K-K-K-K-K-K-K-K-K-K-K-K-K-K-K-K-K-K-K-K-K-K-K-K-K-K-K-K-K-K-K-K-K-K-K-K-K-K-K-K-K-K-K-K-K-K-K-K-K-K--<i-<i-<i-<i-<i-<i-<i-<i-<i-<i-<i-<i-<i-<i-<i-<i-<i-<i-<i-<i-<i-<i-<i-<i-<i-<i-<i-<i-<i-<i-<i-<i-<i-<i-<i-<i-<i-<i-<i-<i-<i-<i-<i-<i-<i-<i-<i-<i-<i-<i-<i-<i-<i-<i-<i-<i-<i-<i-<i-<i-<i-<i-<i-<i-<i-<i-<i-<i-<i-<i-<i-<i-<i-<i-<i-<i-<i-<i-<i-<i-<i-<i-<i-<i-<i-<i-<i-<i-<i-<i-<i-<i-<i-<i-<i-<i-<i-<i-<i-<i-<i-<i-<i-<i-<i-<i-<i-<i-<i-<i-<i-<i-<i-<i-<i-<i<<i<<i<<i<<i<Ki<Ki<Ki<Ki<Ki<Ki<Ki<Ki<Ki<Ki<Ki<Ki<Ki<Ki<Ki<Ki<Ki<Ki<Ki<Ki<Ki<Ki<Ki<Ki<Ki<Ki<Ki<Ki<Ki<Ki<Ki<Ki<Ki<Ki<Ki<Ki<Ki<Ki<Ki<Ki<Ki<Ki<Ki<Ki<Ki<Ki<Ki<Ki<Ki<Ki<Ki<Ki<Ki<Ki<Ki<Ki<Ki<Ki<Ki<Ki<Ki<Ki<Ki<Ki<Ki<Ki<Ki<Ki<Ki<Ki<Ki<Ki-<i-<i-<i-<i-<i-<i-<i-<i-<i-<i-<i-<i-<i-<i-<i-<i-<i-<i-<i-<i-<i-<i-<i-<i-<i-<i-<i-<i-<i-<i-<i-<i-<i-<i-<i-<i-<i-<i-<i-<i-<i-<i-<i-<i-<i-<i-<i-<i-<i-<i-<i-<i-<i-<iK-K-K-K-K-K-K-K-K-K-K-K-K-K-K-K-K-K-K-K-K-K-K-K-K-K-K-K-K-K-K-K-K-K-K-K-K-K-K-K-K-K-K-K-K-K-K-K-K-K-K-K-K-K-K-K-K-K-K-K-K-K-K-K-K-K-K-K-K-K-K-K-K-K-K--<i-<i-<i-<i-<i-<i-<i-<i-<i-<i-<i-<i-<i-<i-<i-<i-<i-<i-<i-<i-<i-<i-<i-<i-<i-<i-<i-<i-<i-<i-<i-<i-<i-<i-<i-<i-<i-<i-<i-<i-<i-<i-<i-<i-<i-<i-<i-<i-<i-<i-<i-<i-<i-<i-<i-<i-<i-<i-<i-<i-<i-<i-<i-<i-<i-<i-<i-<i-<i-<i-<i-<i-<i-<i-<i-<i-<i-<i-<i-<i-<i-<i-<i-<i-<i-<i-<i-<i-<i-<i-<i-<i-<i-<i-<i-<i-<i-<i-<i-<i-<i-<i-<i-<i-<i-<i-<i-<i-<i-<i-<i-<i-<i-<i-<i-<i-<i-<i-<i-<i-<i-<i<Ki<Ki<Ki<Ki<Ki<Ki<Ki<Ki<Ki<Ki<Ki<Ki<Ki<Ki<Ki<Ki–‡x–‡x–‡x–‡x–‡x–‡x–‡x–‡x–‡x–‡x–‡x–‡x–‡x‡‡x‡‡x-<i-<i-<i-<i-<i-<i-<i-<i-<i-<i-<i-<i-<i-<i<Ki<Ki<Ki<Ki<Ki<Ki<Ki<Ki<Ki<Ki<Ki<Ki<Ki<Ki<Ki<Ki<Ki<Ki<Ki<Ki-<i-<i-<i-<i-<i-<i-<i-<i-<i-<i-<i-<i-<i-<i-<i-<i-<i-<i-<i-<i-<i-<i-<i-<i-<i-<i-<i-<i-<i-<i-<i-<i-<i-<i-<i-<i-<i-<i-<i-<i-<i-<i-<i-<i-<i-<i-<i-<i-<i-<i-<i-<i-<i-<i-<i-<i-<i-<i<-<-<-<-<-<-<-<-<-<-<-<-<-<-<-<-<-<-<-<-<-<-<-<-<-<-<-<-<-<-<-<-<-<-<-<-<-<-<-<-<-<-<-<-<-<-<-<-<-<-<-<-<-<-<-<-<-<-<-<-<-<-<-<-<-<-<-<-<-<-<-<-<-<-<-<-<--<i-<i-<i-<i-<i-<i-<i-<i-<i-<i-<i-<i-<i-<i-<i-<i-<i-<i-<i-<i-<i-<i-<i-<i-<i-<i-<i-<i-<i-<i-<i-<i-<i-<i-<i-<i-<i-<i-<i-<i-<i-<i-<i-<i-<i-<i-<i-<i-<i-<i-<i-<i-<i-<i-<i-<i-<i-<i-<i-<i-<i-<i-<i-<i-<i-<i-<i-<i-<i-<i-<i-<i-<i-<i-<i-<i-<i-<i-<i-<i-<i-<i-<i-<i-<i-<i-<i-<i-<i-<i-<i-<i-<i-<i-<i-<i-<i-<i-<i-<i-<i-<i-<i-<i-<i-<i-<i-<i-<i-<i-<i-<i-<i-<i-<i-<i-<i-<i-<i‡‡x‡‡x‡‡x‡‡x‡‡x‡‡x‡‡x‡‡x‡‡x‡‡x‡‡x‡‡x‡‡x‡‡x‡‡x‡‡x‡‡x‡‡x‡‡x‡‡x‡‡x‡‡x‡‡x‡‡x‡‡x‡‡x‡‡x‡‡x‡‡x‡‡x‡‡x‡‡x‡‡x‡‡x‡‡x‡‡x‡‡x‡‡x-<i-<i-<i-<i-<i-<i-<i-<i-<i-<i-<i-<i-<i-<i-<i-<i-<i-<i-<i-<i-<i-<i-<i-<i-<i-<i-<i-<i-<i-<i-<i-<i-<i-<i-<i-<i-<i-<i-<i-<i-<i-<i-<i-<i-<i-<i-<i-<i-<i-<i-<i-<i-<i-<i-<i-<i-<i-<i-<i-<i-<i-<i-<i-<i-<i-<i-<i-<i-<i-<i-<i-<i-<i-<i-<i-<i-<i-<i-<i-<i-<i-<i-<i-<i-<i-<i<-<-<-<-<-<-<-<-<-<-<-<-<-<-<-<-<-<-<-<-<-<-<-<-<-<-<-<-<-<-<-<-<-<-<-<-<-<-<-<-<-<-<-<-<-<-<-<-<-<-<-<-<-<-<-<-<-<-<-<-<-<-<-<-<-<-<-<-<-<-<-<-<-<-<-<-<-<-<-<--<i-<i-<i-<i-<i-<i-<i-<i-<i-<i-<i-<i-<i-<i-<i-<i-<i-<i-<i-<i-<i-<i-<i-<i-<i-<i-<i-<i-<i-<i-<i-<i-<i-<i-<i-<i-<i-<i-<i-<i-<i-<i-<i-<i-<i-<i-<i-<i-<i-<i-<i-<i-<i-<i-<i-<i-<i-<i-<i-<i-<i-<i-<i-<i-<i-<i-<i-<i-<i-<i-<i-<i-<i-<i-<i-<i-<i-<i-<i-<i-<i-<i-<i-<i-<i-<i-<i-<i-<i-<i-<i-<i-<i-<i-<i-<i-<i-<i‡‡x‡‡x‡‡x‡‡x‡‡x‡‡x‡‡x‡‡x‡‡x‡‡x‡‡x‡‡x‡‡x‡‡x‡‡x‡‡x‡‡x‡‡x‡‡x‡‡x‡‡x‡‡x‡‡x‡‡x‡‡x‡‡x‡‡x‡‡x‡‡x‡‡x‡‡x‡‡x‡‡x‡‡x‡‡x‡‡x‡‡x‡‡x‡‡x‡‡x‡‡x‡‡x‡‡x‡‡x‡‡x‡‡x-<i-<i-<i-<i-<i-<i-<i-<i-<i-<i-<i-<i-<i-<i-<i-<i-<i-<i-<i-<i-<i-<i-<i-<i-<i-<i-<i-<i-<i-<i-<i-<i-<i-<i-<i-<i-<i-<i-<i-<i-<i-<i-<i-<i-<i-<i-<i-<i-<i-<i-<i-<i-<i-<i-<i-<i-<i-<i-<i-<i-<i-<i-<i-<i-<i-<i-<i-<i-<i-<i-<i-<i-<i-<i-<i-<i-<i-<i-<i-<i-<i-<i-<i-<i-<i-<i-<i-<i-<i-<i-<i-<i-<i-<i-<i-<i<-<-<-<-<-<-<-<-<-<-<-<-<-<-<-<-<-<-<-<-<-<-<-<-<-<-<-<-<-<-<-<-<-<-<-<-<-<-<-<-<-<-<-<-<-<-<-<-<-<-<-<-<-<-<-<-<-<-<-<-<-<-<-<-<-<-<-<-<-<-<-<-<-<-<-<-<-<-<-<-<-<-<--<i-<i-<i-<i-<i-<i-<i-<i-<i-<i-<i-<i-<i-<i-<i-<i-<i-<i-<i-<i-<i-<i-<i-<i-<i-<i-<i-<i-<i-<i-<i-<i-<i-<i-<i-<i-<i-<i-<i-<i-<i-<i-<i-<i-<i-<i-<i-<i-<i-<i-<i-<i-<i-<i-<i-<i-<i-<i-<i-<i-<i-<i-<i-<i-<i-<i-<i-<i-<i-<i-<i-<i-<i-<i-<i-<i-<i-<i-<i-<i-<i-<i-<i-<i-<i-<i-<i-<i-<i-<i-<i-<i-<i-<i-<i-<i‡xx‡xx‡xx‡xx‡xx‡xx‡xx‡xx‡xx‡xx‡xx‡xx‡xx‡xx‡xx‡xx‡xx‡xx‡xx‡xx‡xx‡xx‡xx‡xx‡xx‡xx‡xx-<i-<i-<i-<i-<i-<i-<i-<i-<i-<i-<i-<i-<i-<i-<i-<i-<i-<i-<i-<i-<i-<i-<i-<i-<i-<i-<i-<i-<i-<i-<i-<i-<i-<i-<i-<i-<i-<i-<i-<i-<i-<i-<i-<i-<i-<i-<i-<i-<i-<i-<i-<i-<i-<i-<i-<i-<i-<i-<i-<i-<i-<i-<i-<i-<i-<i-<i-<i-<i-<i-<i-<i-<i-<i-<i-<i-<i-<i-<i-<i-<i-<i-<i-<i-<i-<i-<i-<i-<i-<i-<i-<i-<i-<i-<i-<i-<i-<i-<i-<i-<i-<i-<i-<i-<i-<i-<i-<i-<i-<i-<i-<i-<i-<i<-<-<-<-<-<-<-<-<-<-<-<-<-<-<-<-<-<-<-<-<-<-<-<-<-<-<-<-<-<-<-<-<-<-<-<-<-<-<-<-<-<-<-<-<-<-<-<-<-<-<-<-<-<-<-<-<-<-<-<-<-<-<-<-<-<-<-<-<-<-<-<-<-<-<-<-<-<-<-<-<-<-<-<-<-<-<-<-<-<-<--<i-<i-<i-<i-<i-<i-<i-<i-<i-<i-<i-<i-<i-<i-<i-<i-<i-<i-<i-<i-<i-<i-<i-<i-<i-<i-<i-<i-<i-<i-<i-<i-<i-<i-<i-<i-<i-<i-<i-<i-<i-<i-<i-<i-<i-<i-<i-<i-<i-<i-<i-<i-<i-<i-<i-<i-<i-<i-<i-<i-<i-<i-<i-<i-<i-<i-<i-<i-<i-<i-<i-<i-<i-<i-<i-<i-<i-<i-<i-<i-<i-<i-<i-<i-<i-<i-<i-<i-<i-<i-<i-<i-<i-<i‡xx‡xx‡xx‡xx-<i-<i-<i-<i-<i-<i-<i-<i-<i-<i-<i-<i-<i-<i-<i-<i-<i-<i-<i-<i-<i-<i-<i-<i-<i-<i-<i-<i-<i-<i-<i-<i-<i-<i-<i-<i-<i-<i-<i-<i-<i-<i-<i-<i-<i-<i-<i-<i-<i-<i-<i-<i-<i-<i-<i-<i-<i-<i-<i-<i-<i-<i-<i-<i-<i-<i-<i-<i-<i-<i-<i-<i-<i-<i-<i-<i-<i-<i-<i-<i-<i-<i-<i-<i-<i-<i-<i-<i-<i-<i-<i-<i-<i-<i-<i-<i-<i-<i-<i-<i-<i-<i-<i-<i-<i-<i-<i-<i-<i-<i-<i-<i-<i-<i-<i-<i-<i-<i-<i-<i-<i-<i-<i-<i-<i-<i-<i-<i-<i-<i-<i<-<-<-<-<-<-<-<-<-<-<-<-<-<-<-<-<-<-<-<-<-<-<-<-<-<-<-<-<-<-<-<-<-<-<-<-<-<-<-<-<-<-<-<-<-<-<-<-<-<-<-<-<-<-<-<-<-<-<-<-<-<-<-<-<-<-<-<-<-<-<-<-<-<-<-<-<-<-<-<-<-<-<-<-<-<-<-<-<-<-<-<-<-<-<-<-<-<-<-<-<-<-<-<-<-<i<i<i<i<i<i<i<i<i<i-<i-<i-<i-<i-<i-<i-<i-<i-<i-<i-<i-<i-<i-<i-<i-<i-<i-<i-<i-<i-<i-<i-<i-<i-<i-<i-<i-<i-<i-<i-<i-<i-<i-<i-<i-<i-<i-<i-<i-<i-<i-<i-<i-<i-<i-<i-<i-<i-<i-<i-<i-<i-<i-<i-<i-<i-<i-<i-<i-<i-<i-<i-<i-<i-<i-<i-<i-<i-<i-<i-<i-<i-<i-<i-<i-<i-<i-<i-<i-<i-<i-<i-<i-<i-<i-<i-<i-<i-<i-<i-<i-<i-<i-<i-<i-<i-<i-<i-<i-<i-<i-<i-<i-<i-<i-<i-<i-<i-<i-<i-<i-<i-<i-<i-<i-<i-<i-<i-<i-<i-<i-<i-<i-<i-<i-<i-<i-<i-<i-<i-<i-<i-<i-<i-<i-<i-<i-<i-<i-<i-<i-<i-<i-<i-<i-<i-<i-<i-<i-<i-<i-<i-<i-<i-<i-<i-<i-<i-<i-<i-<i-<i-<i-<i-<i-<i-<i-<i-<i-<i-<i-<i-<i-<i-<i-<i-<i-<i-<i-<i-<i((((((((((((((((((((((((<-<-<-<-<-<-<-<-<-<-<-<-<-<-<-<-<-<-<-<-<-<-<-<-<-<-<-<-<-<-<-<-<-<-<-<-<-<-<-<-<-<-<-<-<-<-<-<-<-<-<-<-<-<-<-<-<-<-<-<-<-<-<-<-<-<-<-<-<-<-<-<-<-<-<-<-<-<-<-<-<-<-<-<-<-<-<-<-<-<-<-<-<-<-<-<-<-<-<-<-<-<-<-<-<-<-<-<-<i<i<i<i<i<i<i<i<i<i<i<i<i<i<i<i<i<i<i<i<i<i<i<i<i<i<i<i<i<i<i<i<i<i<i<i<i<i<i<i<i<i<i<i<i<i<i<i<i<i<i<i<i<i<i<i<i<i<i<i<i<i<i<i<i<i<i<i<i<i<i<i<i<i-<i-<i-<i-<i-<i-<i-<i-<i-<i-<i-<i-<i-<i-<i-<i-<i-<i-<i-<i-<i-<i-<i-<i-<i-<i-<i-<i-<i-<i-<i-<ixxxxxxxxxxxxxxxxxxxxxxxxxxxxxxxxxxxxxxxxxxxxxxxxxxxxxxxxxxxx<i<i<i<i<i<i<i<i<i<i<i<i<i<i<i<i<i<i<i<i<i<i<i<i<i<i<i<i<i<i<i<i<i<i<i<i<i<i<i<i<i<i<i<i<i<i<i<i<i<i<i<i<i<i<i<i<i<i<i<i<i<i<i(ZæÜ(((ZæÜ((((ZæÜZæÜZæÜ(((((ZæÜZæÜZæÜ(((<-<-<-<-<-<-<-<-<-<-<-<-<-<-<-<-<-<-<-<-<-<-<-<-<-<-<-<-<-<-<-<-<-<-<-<-<-<-<-<-<-<-<-<-<-<-<-<-<-<-<-<-<-<-<-<-<-<-<-<-<-<-<-<-<-<-<-<-<-<-<-<-<-<-<-<-<-<-<-<-<-<-<-<-<-<-<-<-<-<-<-<-<-<-<-<-<-<-<-<-<-<-<-<-<-<-<-<-<-<-<--<i-<i-<i-<i-<i-<i-<i-<i-<i-<i-<i-<i-<i-<i-<i-<i<i<i<i<i<i<i<i<i<i<i<i<i<i<i<i<i<i<i<i<i<i<i<i<i<i<i<i<i<i<i<i<i<i<i<i<i<i<i<i<i<i<i<i<i<i<i<i<i<i<i<i<i<i<i<i<i<i<i<i<i<i<i<i<i<i<i<i<ixxxxxxxxxxxxxxxxxxxxxxxxxxxxxxxxxxxxxxxxxxxxxxxxxxxxxxxxxxxxxxxxxxxxxxxxxxxxxxxxxxxxxxxxxxxxxxxxxxxxxxxxxxxxxxxxxxxxxxxxxxxxxxxxxxxx<i<i<i<i<i<i<i<i<i<i<i<i<i<i<i<i<i<i<i<i<i<i<i<i<i<i<i<i<i<i<i<i<i<i<i<i<i<i<i<i<i<i<i<i<i<i<i<i<i<i<i<i<i<i<i<i<i(ZæÜ(((ZæÜ(((ZæÜ(((ZæÜ(((ZæÜ(((ZæÜ((<-<-<-<-<-<-<-<-<-<-<-<-<-<-<-<-<-<-<-<-<-<-<-<-<-<-<-<-<-<-<-<-<-<-<-<-<-<-<-<-<-<-<-<-<-<-<-<-<-<-<-<-<-<-<-<-<-<-<-<-<-<-<-<-<-<-<-<-<-<-<-<-<-<-<-<-<-<-<-<-<-<-<-<-<-<-<-<-<-<-<-<-<-<-<-<-<-<-<-<-<-<-<-<-<-<-<-<-<-<-<-<-<--<i-<i-<i-<i-<i-<i-<i-<i-<i-<i-<i-<i-<i-<i-<i-<i-<i-<i<i<i<i<i<i<i<i<i<i<i<i<i<i<i<i<i<i<i<i<i<i<i<i<i<i<i<i<i<i<i<i<i<i<i<i<i<i<i<i<i<i<i<i<i<i<i<ixxxxxxxxxxxxxxxxxxxxxxxxxxxxxxxxxxxxxxxxxxxxxxxxxxxxxxxxxxxxxxxxxxxxxxxxxxxxxxxxxxxxxxxxxxxxxxxxxxxxxxxxxxxxxxxxxxxxxxxxxxxxxxxxxxxxxxxxxx<i<i<i<i<i<i<i<i<i<i<i<i<i<i<i<i<i<i<i<i<i<i<i<i<i<i<i<i<i<i<i<i<i<i<i<i<i<i<i<i<i<i<i<i<i<i<i<i<i<i<i<i<i<i<i<i<i<i<i<i<i<i<i<i<i<i<i<i<i<i<i<i(ZæÜ(((ZæÜ(((ZæÜ(((((((ZæÜ((((((<-<-<-<-<-<-<-<-<-<-<-<-<-<-<-<-<-<-<-<-<-<-<-<-<-<-<-<-<-<-<-<-<-<-<-<-<-<-<-<-<-<-<-<-<-<-<-<-<-<-<-<-<-<-<-<-<-<-<-<-<-<-<-<-<-<-<-<-<-<-<-<-<-<-<-<-<-<-<-<-<-<-<-<-<-<-<-<-<-<-<-<-<-<-<-<-<-<-<-<-<-<-<-<-<-<-<-<-<-<-<-<-<-<-<--<i-<i-<i-<i-<i-<i-<i-<i-<i-<i-<i-<i-<i-<i-<i-<i-<i-<i-<i-<i-<i<i<i<i<i<i<i<i<i<i<i<i<i<i<i<i<i<i<i<i<i<i<i<i<i<i<i<i<i<i<i<i<i<i<i<i<i<i<i<i<i<i<i<i<i<iixxixxixxixxixxixxixxixxixxixxixxixxixxixxixxixxixxixxixxixxixxixxixxixxixx<i<i<i<i<i<i<i<i<i<i<i<i<i<i<i<i<i<i<i<i<i<i<i<i<i<i<i<i<i<i<i<i<i<i<i<i<i<i<i<i<i<i<i<i<i<i<i<i<i<i<i<i<i<i<i<i<i<i<i<i<i<i<i<i<i<i<i<i<i<i<i<i<i<i<i<i<i<i<i<i<i<i<i<i<i<i<i<i<i<i(ZæÜ(((ZæÜ(((ZæÜ(((((((ZæÜ((((((<-<-<-<-<-<-<-<-<-<-<-<-<-<-<-<-<-<-<-<-<-<-<-<-<-<-<-<-<-<-<-<-<-<-<-<-<-<-<-<-<-<-<-<-<-<-<-<-<-<-<-<-<-<-<-<-<-<-<-<-<-<-<-<-<-<-<-<-<-<-<-<-<-<-<-<-<-<-<-<-<-<-<-<-<-<-<-<-<-<-<-<-<-<-<-<-<-<-<-<-<-<-<-<-<-<-<-<-<-<-<-<-<-<-<-<-<i<i<i<i<i<i<i<i<i<i<i<i<i<i<i<i<i<i<i<i<i<i<i<i<i<i<i<i<i<i<i<i<i<i<i<i<i<i<i<i<i<i<i<i<i<i<i<i<i<i<i<i<i<i<i<i<i<i<i<i<i<i<i<i<i<i<i<i<i<iiixiixiix<i<i<i<i<i<i<i<i<i<i<i<i<i<i<i<i<i<i<i<i<i<i<i<i<i<i<i<i<i<i<i<i<i<i<i<i<i<i<i<i<i<i<i<i<i<i<i<i<i<i<i<i<i<i<i<i<i<i<i<i<i<i<i<i<i<i<i<i<i<i<i<i<i<i<i<i<i<i<i<i<i<i<i<i<i<i<i<i<i<i<i<i<i<i<i<i<i<i<i<i<i<i<i<i<i<i<i((ZæÜ(ZæÜ((((ZæÜ(((ZæÜ(((ZæÜ(((ZæÜ((<-<-<-<-<-<-<-<-<-<-<-<-<-<-<-<-<-<-<-<-<-<-<-<-<-<-<-<-<-<-<-<-<-<-<-<-<-<-<-<-<-<-<-<-<-<-<-<-<-<-<-<-<-<-<-<-<-<-<-<-<-<-<-<-<-<-<-<-<-<-<-<-<-<-<-<-<-<-<-<-<-<-<-<-<-<-<-<-<-<-<-<-<-<-<-<-<-<-<-<-<-<-<-<-<-<-<-<-<-<-<-<-<-<-<-<-<-<-<i<i<i<i<i<i<i<i<i<i<i<i<i<i<i<i<i<i<i<i<i<i<i<i<i<i<i<i<i<i<i<i<i<i<i<i<i<i<i<i<i<i<i<i<i<i<i<i<i<i<i<i<i<i<i<i<i<i<i<i<i<i<i<i<i<i<i<i<i<i<i<i<i<i<i<i<i<i<i<i<i<i<i<i<i<i<i<i<i<i<i<i<i<i<i<i<i<i<i<i<i<i<i<i<i<i<i<i<i<i<i<iiix<i<i<i<i<i<i<i<i<i<i<i<i<i<i<i<i<i<i<i<i<i<i<i<i<i<i<i<i<i<i<i<i<i<i<i<i<i<i<i<i<i<i<i<i<i<i<i<i<i<i<i<i<i<i<i<i<i<i<i<i<i<i<i<i-i(((ZæÜ((((((ZæÜZæÜZæÜ(((((ZæÜZæÜZæÜ(((<-<-<-<-<-<-<-<-<-<-<-<-<-<-<-<-<-<-<-<-<-<-<-<-<-<-<-<-<-<-<-<-<-<-<-<-<-<-<-<-<-<-<-<-<-<-<-<-<-<-<-<-<-<-<-<-<-<-<-<-<-<-<-<-<-<-<-<-<-<-<-<-<-<-<-<-<-<-<-<-<-<-<-<-<-<-<-<-<-<-<-<-<-<-<-<-<-<-<-<-<-<-<-<-<-<-<-<-<-<-<-<-<-<-<-<-<-<-<-<i<i<i<i<i<i<i<i<i<i<i<i<i<i-i-i-i-i-i-i-i-i-i-i-i-i-i-i<i<i<i<i<i<i<i<i<i<i<i<i<i<i<i<i<i<i<i<i<i<i<i<i<i<i<i<i<i<i<i<i<i<i<i<i<i<i<i<i<i<i<i<i<i<i<i<i<i<i<i<i<i<i<i<i<i<i<i<i<i<i<i<i<i<iiixiixiixiixiixiixiixiixiixiixiixiixiixiixiixiixiixiixiixiixiixiixiixiixiix<i<i<i<i<i<i<i<i<i<i<i<i<i<i<i<i<i<i<i<i<i<i<i<i<i<i<i<i<i<i<i<i<i<i<i<i<i<i-i-i-i-i-i-i-i-i-i-i-i-i-i-i-i-i-i-i-i-i((((((((((((((((((((((((