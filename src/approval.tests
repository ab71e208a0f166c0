const sample = "resolution 9\r\ntray t\r\nrow A 0 0 9 9 up\r\ndepth 0"

expect with_approval(sample, "A", :down) == "{sample}\r\napprove A down\r\n"
expect with_approval("{sample}\napprove A up", "A", :up) == "{sample}\napprove A up"
