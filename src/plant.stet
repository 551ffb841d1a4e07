// The network as it's saved.
import ../share/strands { TrayNumber }
import ../share/words { Detail, Name }

pub data Closure { name: Name, place: Detail, tray_count: TrayNumber }
